Household records of 2027-01-07, verified through the old reader

Children flagged: 1
  C500: Samir Darwan (P103), born 2012-11-30, is separated from every recorded guardian: Yusuf Darwan (P101), Leila Keshmi (P102)

Ties that the records don't express: 6
  Yusuf Darwan (P101) is parent of Samir Darwan (P103): they're in different households, C100 and C500
  Leila Keshmi (P102) is parent of Samir Darwan (P103): they're in different households, C100 and C500
  Maryam Oresh (P105) is parent of Yusuf Darwan (P101): they're in different households, C500 and C100
  Thérèse Mulenzi (P201) is parent of ~Jean Mulenzi: ~Jean Mulenzi isn't on file
  ~Jean Mulenzi is parent of Désiré Mulenzi (P202): ~Jean Mulenzi isn't on file
  Thérèse Mulenzi (P201) is guardian of Désiré Mulenzi (P202): a line has only one code, and a closer relationship took it

Disagreements to check: 0

Households changed: 4
  C100 was rewritten: P102 PA, P101 SP, P104 CH
  C200 was rewritten: P201 PA, P202 GC, P203 NR, P301 CH, P302 GC
  C500 is new: P105 PA, P103 GC
  C300 was closed, as everyone has left it

People who left or returned: 0
