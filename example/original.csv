sku,name,price
A1,Pen,1.20
B2,Ink,4.00
C3,Notepad,2.50
D4,Stapler,7.90
