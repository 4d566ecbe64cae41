material,length,quantity,label
steel 40x40,2400,4,rail
steel 40x40,1790,8,post
steel 40x40,640,2,brace
brass 12,250,2,handle
