name,slope,dip_direction
North ramp,65,180
East switchback,62.5,265
South haul road,55,0
