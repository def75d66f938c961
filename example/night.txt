2027-03-01T09:00:00.000Z S270301a revision 1: 0.00% covered, 0.00% twice
2027-03-01T09:00:00.000Z wide #1 takes a2 a3 a4 for S270301a
2027-03-01T09:00:00.000Z quick #2 takes a1 for S270301a
2027-03-01T09:01:08.967Z quick #2 observed a1
2027-03-01T09:01:08.967Z S270301a revision 1: 10.00% covered, 0.00% twice
2027-03-01T09:01:20.000Z S270301a revision 2: 0.00% covered, 0.00% twice
2027-03-01T09:01:20.000Z wide #1 gives up a2 a3 a4: the new map has a better field
2027-03-01T09:01:20.000Z wide #3 takes b1 b2 b3 for S270301a
2027-03-01T09:01:20.000Z quick #4 takes a4 for S270301a
2027-03-01T09:02:00.000Z S270301b revision 1: 0.00% covered, 0.00% twice
2027-03-01T09:02:25.750Z quick #4 observed a4
2027-03-01T09:02:25.750Z S270301a revision 2: 8.00% covered, 0.00% twice
2027-03-01T09:02:25.750Z quick #5 takes c1 for S270301b
2027-03-01T09:03:00.000Z S270301b retracted: 0.00% covered, 0.00% twice
2027-03-01T09:03:00.000Z quick #5 gives up c1: no alert needs it now
2027-03-01T09:03:00.000Z quick #6 takes a3 for S270301a
2027-03-01T09:04:15.774Z quick #6 observed a3
2027-03-01T09:04:15.774Z S270301a revision 2: 10.00% covered, 0.00% twice
2027-03-01T09:04:24.070Z wide #3 observed b1 b2 b3
2027-03-01T09:04:24.070Z S270301a revision 2: 100.00% covered, 0.00% twice
2027-03-01T09:32:20.500Z quick #7 takes a4(2nd) for S270301a
2027-03-01T09:33:25.750Z quick #7 observed a4
2027-03-01T09:33:25.750Z S270301a revision 2: 100.00% covered, 8.00% twice
2027-03-01T09:34:10.524Z quick #8 takes a3(2nd) for S270301a
2027-03-01T09:34:14.070Z wide #9 takes b1(2nd) b2(2nd) b3(2nd) for S270301a
2027-03-01T09:35:15.774Z quick #8 observed a3
2027-03-01T09:35:15.774Z S270301a revision 2: 100.00% covered, 10.00% twice
2027-03-01T09:36:24.070Z wide #9 observed b1 b2 b3
2027-03-01T09:36:24.070Z S270301a revision 2: 100.00% covered, 100.00% twice
2027-03-01T09:36:24.070Z S270301a revision 2: 100.00% covered, 100.00% twice
2027-03-01T09:36:24.070Z S270301b retracted: 40.00% covered, 40.00% twice
