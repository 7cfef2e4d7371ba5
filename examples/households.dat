HC100      05                                                                   
P01P101      Darwan                    Yusuf                     M19810314PA0500
P02P102      Keshmi                    Leila                     F19840702SP0000
P03P103      Darwan                    Samir                     M20121130CH0201
P04P104      Darwan                    Nour                      F20160229CH0201
P05P105      Oresh                     Maryam                    F19570101PR0000
HC200      03                                                                   
P01P201      Mulenzi                   Thérèse                   F19690520PA0000
P02P202      Mulenzi                   Désiré                    M20140909GC0000
P03P203      Mulenzi                   Patrice                   M19901201NR0000
HC300      02                                                                   
P01P301      Mulenzi                   Agnès                     F19960417PA0000
P02P302      Bakoyo                    Inès                      F20210605CH0100
HC400      02                                                                   
P01P401      Quiñal                    Ramón                     M19750823PA0000
P02P402      Teyu                                                F20130101WD0000
T0000004000000012                                                               
