{"open":"Your own hill","diaries":{"Something blue":[{"use":["peat",18]},"rain","rain","rain","rain"],"Soft edges":[{"use":["bush",24]},{"use":["bush",25]},{"use":["bush",26]},{"use":["bush",27]},{"use":["chalk",6]},"rain","rain","rain","rain"],"The twins":[{"use":["peat",11]},{"use":["chalk",12]},"rain","rain","rain","rain"],"Too much chalk":[{"use":["drain",6]},{"use":["peat",11]},"rain","rain","rain","rain"],"A blue stream":[{"use":["terrace",1]},{"use":["terrace",1]},{"use":["terrace",6]},{"use":["terrace",11]},{"use":["terrace",11]},"rain","rain","rain","rain"],"Dusk to dawn":[{"use":["peat",9]},{"use":["chalk",14]},"rain","rain","rain","rain"],"Deckchair stripes":[{"use":["peat",5]},{"use":["peat",7]},{"use":["chalk",6]},{"use":["terrace",5]},{"use":["terrace",6]},{"use":["terrace",7]},{"use":["terrace",11]},{"use":["terrace",17]},"rain","rain","rain","rain"],"Two weddings":[{"use":["drain",5]},{"use":["terrace",7]},{"use":["terrace",12]},"rain","rain","rain","rain",{"use":["trowel",5]},{"use":["trowel",7]},{"use":["trowel",12]},{"use":["drain",7]},{"use":["terrace",5]},{"use":["terrace",5]},{"use":["terrace",11]},{"use":["terrace",11]},"rain","rain","rain","rain"],"Clay remembers":[{"use":["peat",6]},"rain","rain","rain",{"use":["trowel",6]},{"use":["peat",16]},"rain","rain",{"use":["trowel",16]},{"use":["peat",20]},"rain","rain","rain"],"A change of heart":[{"use":["peat",10]},{"use":["chalk",13]},{"use":["terrace",10]},{"use":["terrace",10]},{"use":["terrace",13]},"rain","rain","rain",{"use":["peat",10]},{"use":["peat",13]},{"use":["chalk",10]},"rain","rain","rain","rain","rain"],"A sailor's jersey":[{"use":["peat",1]},"rain","rain","rain","rain",{"use":["chalk",1]},"rain",{"use":["peat",1]},"rain",{"use":["chalk",1]},"rain","rain"],"One blue note":[{"use":["peat",12]},{"use":["terrace",12]},"rain","rain","rain","rain",{"use":["bush",11]},{"use":["bush",12]},{"use":["bush",17]},{"use":["bush",18]},{"use":["bush",19]},{"use":["bush",25]},{"use":["bush",26]},{"use":["chalk",6]},{"use":["terrace",11]},{"use":["terrace",12]},{"use":["terrace",17]},{"use":["terrace",17]},{"use":["terrace",19]},"rain","rain","rain","rain"],"Your own hill":[{"use":["bush",6]},{"use":["peat",1]},{"use":["chalk",2]},{"use":["drain",11]},"rain","rain",{"use":["terrace",12]},{"use":["terrace",12]},{"use":["trowel",17]},{"use":["sand",30]},{"use":["loam",38]},{"use":["clay",6]},"rain","rain","rain"]},"pleased":["Something blue","Soft edges","The twins","Too much chalk","A blue stream","Dusk to dawn","Deckchair stripes","Two weddings","Clay remembers","A change of heart","A sailor's jersey","One blue note"]}