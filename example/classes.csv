word,form,class
us,ūs,n lost
us,uns; üns,n kept
potato,kartoffel,full
potato,tüffel,shortened
potato,erdapfel; grumbeer,-
