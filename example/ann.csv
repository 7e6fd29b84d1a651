sku,unit price,name
B2,4.00,Ink
C3,2.50,Notepad
A1,1.25,Pen
E5,0.80,Eraser
