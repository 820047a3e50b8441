serial,kind,room
SN1,laptop,Lab 2
SN2,printer,Lobby
SN3,,Lab 2
