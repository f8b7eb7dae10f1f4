broadcast,sponsor,placement,start,end,screen_percent,position,competing_logos
TV,Café Aurora,shirt front,0:20,0:45,6,center,0
TV,Café Aurora,sleeve,1:10,1:20,2,center,0
