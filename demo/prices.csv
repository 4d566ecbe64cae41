material,length,price
steel 40x40,6000,24.50
brass 12,3000,14.20
brass 12,1000,5.90
