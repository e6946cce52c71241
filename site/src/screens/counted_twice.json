{"village":"El Sauz","charter":{"first_year":2027,"first_rules":{"days_per_year":12,"excused_age":65,"fine":1,"rest_days":14},"amendments":[]},"households":[[1,{"details":{"holder":"Ana Ruiz","barrio":"","joined":"2027-01-01","opening":0},"periods":[],"disputes":[]}],[2,{"details":{"holder":"Diego Luna Paz","barrio":"","joined":"2027-01-01","opening":0},"periods":[],"disputes":[]}]],"workdays":{"2027-02-28":{"job":{"kind":"road","place":""},"called":[],"marks":[[1,{"sent":{"named":"Diego Luna Paz"}}],[2,"came"]]}},"next_id":3}
