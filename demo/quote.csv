material,length,price,available
brass 12,3000,14.20,2
brass 12,1000,5.90,0
