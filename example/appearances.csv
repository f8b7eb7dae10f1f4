broadcast,sponsor,placement,start,end,screen_percent,position,competing_logos
TV,Café Aurora,shirt front,0:10,0:20,6,center,0
TV,Café Aurora,LED board,0:15,0:30,2.5,edge,1
TV,Banco Ipê,LED board,0:30,0:55,2.5,edge,1
TV,Café Aurora,shirt front,0:55,1:05,2,center,0
TV,Café Aurora,sleeve,1:30,1:32,0.4,corner,2
TV,Café Aurora,LED board,2:00,2:02,3,center,0
TV,Café Aurora,LED board,2:04,2:20,3,center,0
Stream,Café Aurora,shirt front,0:10,0:20,6,center,0
