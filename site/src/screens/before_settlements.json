{"book":{"village":"El Sauz","charter":{"first_year":2026,"first_rules":{"days_per_year":4,"excused_age":65,"fine":1,"rest_days":14},"amendments":[[2027,{"rules":{"days_per_year":12,"excused_age":65,"fine":1,"rest_days":14},"agreed_on":"2026-12-13"}]]},"households":[[1,{"details":{"holder":"Ana Ruiz","barrio":"La Loma","joined":"2026-01-01","opening":3},"periods":[],"disputes":[]}],[2,{"details":{"holder":"Bruno Díaz","barrio":"","born":"1961-06-15","joined":"2026-01-01","opening":0},"periods":[],"disputes":[]}],[3,{"details":{"holder":"Carmen Paz","barrio":"","joined":"2026-01-01","opening":0},"periods":[{"reason":"office","note":"Tesorera","from":"2026-04-01"}],"disputes":[]}],[4,{"details":{"holder":"Diego Luna","barrio":"","joined":"2026-01-01","opening":0},"periods":[],"disputes":[{"year":2026,"figure":"standing","note":""}]}],[5,{"details":{"holder":"Elena Soto","barrio":"","joined":"2026-01-01","opening":-2},"periods":[{"reason":"away","note":"","from":"2027-01-15"}],"disputes":[]}],[6,{"details":{"holder":"Félix Mora","barrio":"","joined":"2026-01-01","left":"2026-05-31","opening":0},"periods":[],"disputes":[]}],[7,{"details":{"holder":"Gloria Vega","barrio":"","joined":"2027-01-15","opening":0},"periods":[],"disputes":[]}]],"workdays":{"2026-02-08":{"job":{"kind":"road","place":"El Ocotal"},"called":[],"marks":[[1,"came"],[2,{"sent":{"named":"Beto Gil"}}],[4,"missed"],[6,"came"]]},"2026-09-06":{"job":{"kind":"ditch","place":"Los Sabinos"},"called":[],"marks":[[1,"pardoned"],[3,"came"],[4,{"sent":{"holder":5}}]]},"2027-01-10":{"job":{"kind":"firebreak","place":"Loma Larga"},"called":[],"marks":[[1,"came"],[3,"came"]]},"2027-02-28":{"job":{"kind":"road","place":"Agua Fría"},"called":[1,4],"marks":[]}},"next_id":8},"is_example":false,"taken_off":[],"numbered":[]}
