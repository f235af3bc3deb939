reference,notes,team,closed_on,priority
101,,Roads,,3
102,,Waste,2027-01-05,3
103,,Roads,,1
104,Deep hole by the school,Roads,,1
105,,Roads,2027-01-09,2
106,,Roads,,3
