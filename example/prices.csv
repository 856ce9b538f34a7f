code;name;from;price
7891000100103;Leite 1 L;1;5,49
7891000100103;;12;4,99
7891000100103;;144;4,50
7896006711117;Arroz 5 kg;1;28,90
7896006711117;;6;26,00
