# Spacewalk day, in minutes after midnight
wake        360  30 crew:ana crew:bo
breakfast   390  30 crew:ana crew:bo
suit-check  420  45 crew:ana
prebreathe  465  60 crew:ana crew:bo after:suit-check
spacewalk   535 240 crew:ana crew:bo after:prebreathe+10
drive-arm   565 120 crew:cy with:spacewalk+30
repress     775  20 crew:ana crew:bo after:spacewalk
debrief     810  30 crew:ana crew:cy after:repress
dinner      960  45 crew:ana crew:bo crew:cy
