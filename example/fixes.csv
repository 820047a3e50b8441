row,action,column,value,reason
"north(""SN1"", ""tablet"", ""Lab 2"")",set,kind,laptop,Seen on Ada's desk
"north(_, ""Printr"", _)",set,kind,printer,Misspelled
"north(_, _, ""Attic"")",drop,,,Scrapped
"north(_, _, ""n/a"")",set,room,,Not a room
