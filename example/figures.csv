Town,Year,Burglaries,Solved
Ashcombe,2019,96,
Ashcombe,2020,61,
Ashcombe,2021,55,
Ashcombe,2022,70,
Ashcombe,2023,52,
Ashcombe,2024,40,
Ashcombe,2025,78,25
Bray Valley,2019,120,
Bray Valley,2020,131,
Bray Valley,2021,118,
Bray Valley,2022,140,
Bray Valley,2023,152,
Bray Valley,2024,149,
Bray Valley,2025,78,39
Corfield,2019,210,
Corfield,2020,198,
Corfield,2021,205,
Corfield,2022,231,
Corfield,2023,220,
Corfield,2024,244,
Corfield,2025,262,47
Dunmere,2019,3,
Dunmere,2020,1,
Dunmere,2021,4,
Dunmere,2022,2,
Dunmere,2023,1,
Dunmere,2024,0,
Dunmere,2025,5,2
Eastwick,2019,88,
Eastwick,2020,91,
Eastwick,2021,95,
Eastwick,2022,,
Eastwick,2023,84,
Eastwick,2024,90,
Eastwick,2025,101,30
St. Orla,2019,64,
St. Orla,2020,70,
St. Orla,2021,66,
St. Orla,2022,59,
St. Orla,2023,61,
St. Orla,2024,[c],
St. Orla,2025,57,57
