reference,notes,service_team,closed_on,priority,ward
110,,Lighting,,3,
111,,Roads,2027-03-02,1,7
