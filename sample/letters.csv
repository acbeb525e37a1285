letter,value
ا,1
آ,1
ب,2
پ,2
ج,3
چ,3
د,4
ڈ,4
ہ,5
ھ,5
ۂ,5
و,6
ؤ,6
ز,7
ژ,7
ح,8
ط,9
ی,10
ے,10
ئ,10
ۓ,10
ک,20
گ,20
ل,30
م,40
ن,50
ں,50
س,60
ع,70
ف,80
ص,90
ق,100
ر,200
ڑ,200
ش,300
ت,400
ٹ,400
ث,500
خ,600
ذ,700
ض,800
ظ,900
غ,1000
ۃ,5
ء,0
