code;name;from;price;mix;holds
7891000100103;Leite 1 L;1;5,49;;
7891000100103;;12;4,99;;
7891000100103;;144;4,50;;
17891000100100;Leite 1 L, caixa com 12;;;;12*7891000100103
7896006711117;Arroz 5 kg;1;28,90;;
7896006711117;;6;26,00;;
7891234000019;Suco de uva 1 L;1;3,20;suco;
7891234000019;;6;2,90;;
7891234000026;Suco de caju 1 L;1;3,50;suco;
7891234000026;;6;3,00;;
