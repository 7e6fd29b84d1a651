sku,name,price
D4,Stapler,8.40
B2,"Ink, black",4.00
C3,Notepad,2.75
A1,Pen,1.30
