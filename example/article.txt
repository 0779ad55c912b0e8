# Burglary in {town}: the {year} figures

Burglaries in {town} {change burglaries} last year, police figures show. Officers recorded {figure burglaries | break-in | break-ins} in {year}. {also} The total is {record burglaries}.

{town} had the {rank burglaries highest} count of the {ranked burglaries} towns that gave figures. Of the cases in {town}, {share solved of burglaries} led to a charge.

Det. Insp. Rao said: "Lock your doors. Most burglars simply walk in."
