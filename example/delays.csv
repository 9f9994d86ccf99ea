leg,minutes_late
V7,90
