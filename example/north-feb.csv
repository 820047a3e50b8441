serial,kind,room
SN1,tablet,Lab 2
SN2,Printr,Lobby
SN3,,Lab 2
SN9,desk,Attic
