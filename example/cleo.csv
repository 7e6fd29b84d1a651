sku,name,price
A1,Pen,1.2
B2,"Ink, black",4
C3,Notepad,2.5
D4,Stapler,7.9
