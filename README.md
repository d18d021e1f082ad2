# Will Saves Work Here
A folder tester that tries real saving techniques, kills its own writers midway and recommends a method for each application's needs.
