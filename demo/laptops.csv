name,price,weight,screen,speed,battery,brand
Acme Pro 15,1799,1.9,15.6,92,9,Acme
Acme Pro 14,1599,1.55,14,86,11,Acme
Acme Air 13,1199,1.15,13.3,64,15,Acme
Acme Air 15,1399,1.5,15.3,66,16,Acme
Acme One 14,849,1.6,14,52,10,Acme
Acme Studio 17,2699,2.6,17,100,6,Acme
Bolt Racer 16,1649,2.5,16,97,4,Bolt
Bolt Racer 15,1249,2.3,15.6,84,5,Bolt
Bolt Work 15,949,1.85,15.6,68,8,Bolt
Bolt Work 14,899,1.5,14,62,9,Bolt
Bolt Go 13,599,1.3,13.3,41,11,Bolt
Bolt Go 11,349,1.1,11.6,24,12,Bolt
Crest Feather 13,1699,0.89,13.3,61,13,Crest
Crest Feather 14,1849,1.05,14,70,14,Crest
Crest Note 14,1099,1.35,14,67,12,Crest
Crest Note 13,979,1.2,13.3,58,12,Crest
Crest Mini 12,749,0.98,12.4,38,10,Crest
Dune Basic 15,479,1.95,15.6,36,7,Dune
Dune Basic 17,629,2.4,17.3,44,,Dune
Dune Trek 14,1149,1.7,14,55,20,Dune
