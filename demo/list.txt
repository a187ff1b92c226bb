# One line for each person, with any other names after semicolons.
person: Maria Elena Alvarez; Mari
person: Tom Alvarez
person: Sean O'Brien
find: email, phone, ssn, date, address, account
