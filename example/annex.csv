room,serial,kind
Annex,SN4,laptop
Annex,SN5,scanner
