title,phrase,year,add,subtract
Bagh o Bahar,باغ و بہار,1217,,
The death of Hafiz,خاكِ مصلى,791,,
The uprising of 1857,رستخیز,1273,,جا
The death of Humayun,ہمایوں پادشاہ از بام افتاد,963,,
Made up: a long madd,آفتابِ شرق,1085,,
Made up: a Pashto letter,باغ ښ,1003,,
Made up: a long madd and a full te,آفتاب رحمة,1133,,
