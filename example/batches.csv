box,batch,ballots
North,1,200
North,2,176
South,1,300
West,1,200
