# Spacewalk day, in minutes after midnight
wake        360  30 crew:ana crew:bo
breakfast   390  30 crew:ana crew:bo
suit-check  460  45 crew:ana
prebreathe  505  60 crew:ana crew:bo after:suit-check
spacewalk   575 240 crew:ana crew:bo after:prebreathe+10
drive-arm   605 120 crew:cy with:spacewalk+30
repress     815  20 crew:ana crew:bo after:spacewalk
debrief     835  30 crew:ana crew:cy after:repress
dinner      960  45 crew:ana crew:bo crew:cy
