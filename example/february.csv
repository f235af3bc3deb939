reference,notes,team,closed_on,priority,ward
107,,Roads,,3,
108,,Waste,2027-02-03,3,12
109,,Roads,,2,
