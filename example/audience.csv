broadcast,minute,viewers
TV,0,2000000
TV,1,2400000
TV,2,3000000
Stream,0,500000
