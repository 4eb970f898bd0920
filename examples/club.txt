== The Snail Race (4:30) ==

Categories:
  yes  London Young Reels / Under 12s
  no   London Young Reels / Teens
         the oldest maker has to be at least 12 on 2027-01-01
  yes  Leeds Clay Day / Primary
  yes  Zagreb Junior / First Look
  yes  Zagreb Junior / Panorama

Clashes:
  Library evening on 2027-02-12 would spoil
    London Young Reels / Under 12s, which needs the UK premiere and ends on 2027-05-16
    Zagreb Junior / First Look, which needs the World premiere and ends on 2027-09-12
  Video site on 2027-04-01 would spoil
    London Young Reels / Under 12s, which needs the UK premiere and ends on 2027-05-16
    Zagreb Junior / First Look, which needs the Zagreb premiere and ends on 2027-09-12
    Zagreb Junior / Panorama, which needs the Zagreb premiere and ends on 2027-09-12
  London Young Reels on 2027-05-14 would spoil
    Zagreb Junior / First Look, which needs the World premiere and ends on 2027-09-12
  Leeds Clay Day on 2027-03-20 would spoil
    London Young Reels / Under 12s, which needs the UK premiere and ends on 2027-05-16
    Zagreb Junior / First Look, which needs the World premiere and ends on 2027-09-12

Enter:
  2027-05-14  London Young Reels / Under 12s
  2027-09-08  Zagreb Junior / Panorama

Leave out:
  Leeds Clay Day / Primary, which would spoil London Young Reels / Under 12s
  Zagreb Junior / First Look, which London Young Reels would spoil

Planned showings:
  Parents' link can go ahead on 2027-01-20
  Library evening should wait until after London Young Reels ends on 2027-05-16
  Video site should wait until after Zagreb Junior ends on 2027-09-12

== Moon Cheese (6:10) ==

Categories:
  no   London Young Reels / Under 12s
         it's longer than 5:00
         Cleo is 12 on 2027-01-01, and the maximum age is 11
         an adult did the music
         Winter fair has used up the UK premiere
  no   London Young Reels / Teens
         Winter fair has used up the UK premiere
  yes  Leeds Clay Day / Primary
  no   Zagreb Junior / First Look
         Winter fair has used up the World premiere
  yes  Zagreb Junior / Panorama

Enter:
  2027-03-20  Leeds Clay Day / Primary
  2027-09-08  Zagreb Junior / Panorama
