gland "repacked"
isolation "breaker open"
lamp "changed"
order "new seal"
roster "night shift"
rules "edition 4"
tag ""
