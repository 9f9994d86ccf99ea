hub,min_transfer_minutes
Felixstowe,120
Rotterdam,180
Duisburg,60
Basel,45
