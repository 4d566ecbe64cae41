material,kind,length,count
steel 40x40,bar,6000,10
steel 40x40,offcut,1850,1
brass 12,offcut,400,1
