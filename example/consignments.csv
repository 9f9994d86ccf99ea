consignment,consignee,legs
C-101,alpen,V7 R7a T7
C-102,alpen,V7
C-103,ruhr,V7 R7a
C-104,jura,V7 R7a T8
