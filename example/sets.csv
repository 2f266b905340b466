name,dip,dip_direction,radius
J1,62,125,22
J2,68,235,22
J3,25,20,20
J4,85,80,18
