{
  "deps/extra/data_table/data_table.Say.table_ascending: {column}, ascending": "{column}, ascendente",
  "deps/extra/data_table/data_table.Say.table_blank: (blank)": "(en blanco)",
  "deps/extra/data_table/data_table.Say.table_clear_filters: Clear filters": "Quitar los filtros",
  "deps/extra/data_table/data_table.Say.table_clear_selection: Clear selection": "Quitar la selección",
  "deps/extra/data_table/data_table.Say.table_columns: Columns": "Columnas",
  "deps/extra/data_table/data_table.Say.table_descending: {column}, descending": "{column}, descendente",
  "deps/extra/data_table/data_table.Say.table_filter: Filter by {column}": "Filtrar por {column}",
  "deps/extra/data_table/data_table.Say.table_filter_in_use: Filter by {column} ({count, number})": "Filtrar por {column} ({count, number})",
  "deps/extra/data_table/data_table.Say.table_loading: Loading…": "Cargando…",
  "deps/extra/data_table/data_table.Say.table_no: No": "No",
  "deps/extra/data_table/data_table.Say.table_no_matches: No results": "Sin resultados",
  "deps/extra/data_table/data_table.Say.table_no_matches_hint: Try other words, or fewer filters.": "Pruebe con otras palabras o con menos filtros.",
  "deps/extra/data_table/data_table.Say.table_no_rows: Nothing here yet": "Todavía no hay nada",
  "deps/extra/data_table/data_table.Say.table_number: {n, number}": "{n, number}",
  "deps/extra/data_table/data_table.Say.table_page_size: Rows per page": "Filas por página",
  "deps/extra/data_table/data_table.Say.table_reset: Reset": "Restablecer",
  "deps/extra/data_table/data_table.Say.table_resize: Resize {column}": "Cambiar el ancho de {column}",
  "deps/extra/data_table/data_table.Say.table_search: Search": "Buscar",
  "deps/extra/data_table/data_table.Say.table_select_all: Select all {total, number}": "Seleccionar las {total, number}",
  "deps/extra/data_table/data_table.Say.table_select_page: Select all rows shown": "Seleccionar todas las filas visibles",
  "deps/extra/data_table/data_table.Say.table_select_row: Select {row}": "Seleccionar {row}",
  "deps/extra/data_table/data_table.Say.table_selected: {count, number} of {total, number} selected": "{count, number} de {total, number} seleccionadas",
  "deps/extra/data_table/data_table.Say.table_showing: {first, number}–{last, number} of {total, number}": "{first, number}–{last, number} de {total, number}",
  "deps/extra/data_table/data_table.Say.table_sort: Sort by": "Ordenar por",
  "deps/extra/data_table/data_table.Say.table_sort_rank: {column}, sort {rank, number}": "{column}, orden {rank, number}",
  "deps/extra/data_table/data_table.Say.table_unsorted: Default order": "Orden habitual",
  "deps/extra/data_table/data_table.Say.table_yes: Yes": "Sí",
  "deps/extra/data_table/pagination.Say.pagination_next: Next page": "Página siguiente",
  "deps/extra/data_table/pagination.Say.pagination_number: {page, number}": "{page, number}",
  "deps/extra/data_table/pagination.Say.pagination_page: Page {page, number}": "Página {page, number}",
  "deps/extra/data_table/pagination.Say.pagination_pages: Pages": "Páginas",
  "deps/extra/data_table/pagination.Say.pagination_previous: Previous page": "Página anterior",
  "document: Community Workday Book": "Libro de Faenas",
  "site/src/forms/amendment_form.Say.accept: Adopt the rules": "Adoptar los acuerdos",
  "site/src/forms/amendment_form.Say.agreed_on: Agreed in assembly on": "Fecha de la asamblea",
  "site/src/forms/amendment_form.Say.from: In force from January of": "Vigentes desde enero de",
  "site/src/forms/amendment_form.Say.needs_date: Give the date of the assembly.": "Indique la fecha de la asamblea.",
  "site/src/forms/amendment_form.Say.next_year: No figure before {year} will change.": "No cambiará ninguna cifra anterior a {year}.",
  "site/src/forms/amendment_form.Say.replaces: These take the place of the rules that were agreed for {year}.": "Sustituyen a los acuerdos que había para {year}.",
  "site/src/forms/amendment_form.Say.this_year: All of {year} will be worked out again, from January. No earlier year will change.": "Se volverá a calcular todo {year}, desde enero. No cambiará ningún año anterior.",
  "site/src/forms/amendment_form.Say.title: Record new rules": "Anotar nuevos acuerdos",
  "site/src/forms/dispute_form.Say.accept: Add its dates to the account": "Agregar sus fechas al informe",
  "site/src/forms/dispute_form.Say.figure: The figure": "La cifra",
  "site/src/forms/dispute_form.Say.note: What they say": "Lo que dice",
  "site/src/forms/dispute_form.Say.title: What does {holder} dispute?": "¿Qué reclama {holder}?",
  "site/src/forms/form_dialog.Say.cancel: Cancel": "Cancelar",
  "site/src/forms/household_form.Say.add_title: Add a household": "Agregar un hogar",
  "site/src/forms/household_form.Say.added: {name} is in the register.": "{name} ya está en el padrón.",
  "site/src/forms/household_form.Say.ahead: ahead": "a favor",
  "site/src/forms/household_form.Say.bad_opening: The days from an older book have to be a whole number from 0 to 9999.": "Los días de un libro anterior deben ser un número entero de 0 a 9999.",
  "site/src/forms/household_form.Say.barrio: Barrio": "Barrio",
  "site/src/forms/household_form.Say.behind: behind": "en contra",
  "site/src/forms/household_form.Say.born: Date of birth": "Fecha de nacimiento",
  "site/src/forms/household_form.Say.born_too_late: The date of birth can’t be in the future.": "La fecha de nacimiento no puede ser futura.",
  "site/src/forms/household_form.Say.direction: Behind or ahead": "En contra o a favor",
  "site/src/forms/household_form.Say.edit_title: Edit the household": "Editar el hogar",
  "site/src/forms/household_form.Say.holder: Holder’s name": "Nombre de quien es titular",
  "site/src/forms/household_form.Say.joined: Member from": "En el padrón desde",
  "site/src/forms/household_form.Say.left: Last day as a member": "Último día en el padrón",
  "site/src/forms/household_form.Say.left_hint: If the land passes to a new holder, give this one a last day and add the new one.": "Si la tierra pasa a otra persona, anote el último día de este hogar y agregue el nuevo.",
  "site/src/forms/household_form.Say.left_too_soon: The last day can’t come before the first.": "El último día no puede ser anterior al primero.",
  "site/src/forms/household_form.Say.needs_joined: Give the date from which the household is a member.": "Indique desde cuándo está el hogar en el padrón.",
  "site/src/forms/household_form.Say.opening: Days from an older book": "Días de un libro anterior",
  "site/src/forms/household_form.Say.save: Save": "Guardar",
  "site/src/forms/household_form.Say.usual_substitute: Usual substitute, if any": "Suplente habitual, si lo hay",
  "site/src/forms/new_book_form.Say.accept: Start the book": "Empezar el libro",
  "site/src/forms/new_book_form.Say.first_year: First year": "Primer año",
  "site/src/forms/new_book_form.Say.holders: Holders’ names, one on each line": "Nombres de titulares, uno por renglón",
  "site/src/forms/new_book_form.Say.holders_hint: They owe from January of the first year. Dates of birth, offices and older debts go on each household’s page.": "Se les cargan días desde enero del primer año. Las fechas de nacimiento, los cargos y los adeudos anteriores van en la página de cada hogar.",
  "site/src/forms/new_book_form.Say.needs_village: Give the village’s name.": "Indique el nombre de la comunidad.",
  "site/src/forms/new_book_form.Say.past_hint: Check these rules with care. They’ll be fixed for the years that are already over.": "Revise bien estos acuerdos. Quedarán fijos para los años que ya terminaron.",
  "site/src/forms/new_book_form.Say.repeated: {name} is on the list twice. Add a second surname or a nickname to tell them apart.": "{name} aparece dos veces. Agregue el segundo apellido o un apodo para distinguirlos.",
  "site/src/forms/new_book_form.Say.replaces: This takes the place of the book of {village}. Download a copy of that first.": "Sustituirá al libro de {village}. Descargue antes una copia.",
  "site/src/forms/new_book_form.Say.title: Start a new book": "Empezar un libro nuevo",
  "site/src/forms/new_book_form.Say.village: Village": "Comunidad",
  "site/src/forms/period_form.Say.away_hint: The household isn’t proposed, but its days go on falling due.": "No se propone al hogar, pero se le siguen cargando sus días.",
  "site/src/forms/period_form.Say.ends_too_soon: The last day can’t come before the first.": "El último día no puede ser anterior al primero.",
  "site/src/forms/period_form.Say.exempt_hint: Nothing falls due on these dates, and the household isn’t proposed.": "En estas fechas no se le cargan días al hogar, ni se le propone.",
  "site/src/forms/period_form.Say.from: First day": "Primer día",
  "site/src/forms/period_form.Say.needs_from: Give the first day.": "Indique el primer día.",
  "site/src/forms/period_form.Say.note: Note": "Nota",
  "site/src/forms/period_form.Say.office: Office": "Cargo",
  "site/src/forms/period_form.Say.reason: Reason": "Motivo",
  "site/src/forms/period_form.Say.title: Exemption or time away": "Exención o ausencia",
  "site/src/forms/period_form.Say.until: Last day, if known": "Último día, si se sabe",
  "site/src/forms/rules_fields.Say.bad_days_per_year: The days owed each year have to be from 0 to 52.": "Los días por año deben ser de 0 a 52.",
  "site/src/forms/rules_fields.Say.bad_excused_age: The age has to be from 18 to 120, or left blank.": "La edad debe ser de 18 a 120, o quedar en blanco.",
  "site/src/forms/rules_fields.Say.bad_fine: The extra days for missing have to be from 0 to 5.": "Los días de multa deben ser de 0 a 5.",
  "site/src/forms/rules_fields.Say.bad_price: The price has to be whole pesos from 1 to 100,000, or left blank.": "El precio debe ser de 1 a 100,000 pesos, sin centavos, o quedar en blanco.",
  "site/src/forms/rules_fields.Say.bad_rest_days: The days of rest have to be from 0 to 365.": "Los días de descanso deben ser de 0 a 365.",
  "site/src/forms/rules_fields.Say.days_per_year: Days owed each year": "Días por año",
  "site/src/forms/rules_fields.Say.excused_age: Excused from the age of": "Edad de exención",
  "site/src/forms/rules_fields.Say.fine: Extra days for missing": "Días de multa por faltar",
  "site/src/forms/rules_fields.Say.no_age: No age": "Sin edad",
  "site/src/forms/rules_fields.Say.no_price: No price": "Sin precio",
  "site/src/forms/rules_fields.Say.price: Price of a day, in pesos": "Precio de un día, en pesos",
  "site/src/forms/rules_fields.Say.rest_days: Days of rest between calls": "Días de descanso entre faenas",
  "site/src/forms/settlement_form.Say.accept_forgiveness: Record the forgiveness": "Anotar la condonación",
  "site/src/forms/settlement_form.Say.accept_payment: Record the payment": "Anotar el pago",
  "site/src/forms/settlement_form.Say.date: Date": "Fecha",
  "site/src/forms/settlement_form.Say.days: Days": "Días",
  "site/src/forms/settlement_form.Say.forgiveness: Forgiveness": "Condonación",
  "site/src/forms/settlement_form.Say.how: How they’re settled": "Cómo se saldan",
  "site/src/forms/settlement_form.Say.needs_date: Give the date.": "Indique la fecha.",
  "site/src/forms/settlement_form.Say.no_price: No price is set for {year}.": "No hay un precio acordado para {year}.",
  "site/src/forms/settlement_form.Say.note: Note, such as a receipt number": "Nota, como el número de recibo",
  "site/src/forms/settlement_form.Say.payment: Payment": "Pago",
  "site/src/forms/settlement_form.Say.price: The price of a day in {year} is {pesos, plural, one {# peso} other {# pesos}}.": "El precio de un día en {year} es de {pesos, plural, one {# peso} other {# pesos}}.",
  "site/src/forms/settlement_form.Say.reason: The assembly’s reason": "Motivo de la asamblea",
  "site/src/forms/settlement_form.Say.title: Settle days for {holder}": "Saldar días de {holder}",
  "site/src/forms/settlement_form.Say.total: To pay: {pesos, plural, one {# peso} other {# pesos}}": "A pagar: {pesos, plural, one {# peso} other {# pesos}}",
  "site/src/forms/substitute_form.Say.accept: Credit the day": "Abonar el día",
  "site/src/forms/substitute_form.Say.hint: The day is credited to {holder}, and to no other household.": "El día se abona a {holder}, y a ningún otro hogar.",
  "site/src/forms/substitute_form.Say.name: Substitute’s name": "Nombre de quien suplió",
  "site/src/forms/substitute_form.Say.needs_name: Give the substitute’s name.": "Indique el nombre de quien suplió.",
  "site/src/forms/substitute_form.Say.title: Who came for {holder}?": "¿Quién vino por {holder}?",
  "site/src/forms/workday_form.Say.add_title: Log a workday": "Anotar una faena",
  "site/src/forms/workday_form.Say.date: Date": "Fecha",
  "site/src/forms/workday_form.Say.edit_title: Edit the workday": "Editar la faena",
  "site/src/forms/workday_form.Say.kind: Work": "Trabajo",
  "site/src/forms/workday_form.Say.needs_date: Give the workday’s date.": "Indique la fecha de la faena.",
  "site/src/forms/workday_form.Say.open_roll: Open its roll": "Abrir su lista",
  "site/src/forms/workday_form.Say.place: Place": "Paraje",
  "site/src/layout.Say.account: Account": "Informe",
  "site/src/layout.Say.brand: Workday Book": "Libro de Faenas",
  "site/src/layout.Say.crew: Next crew": "Cuadrilla",
  "site/src/layout.Say.households: Households": "Hogares",
  "site/src/layout.Say.keeping: The book": "El libro",
  "site/src/layout.Say.redo: Redo": "Rehacer",
  "site/src/layout.Say.rules: Rules": "Acuerdos",
  "site/src/layout.Say.undo: Undo": "Deshacer",
  "site/src/layout.Say.workdays: Workdays": "Faenas",
  "site/src/parts/agenda.Say.coming_up: Called for {date, date, full}": "Cuadrilla citada para el {date, date, full}",
  "site/src/parts/agenda.Say.more: {count} more": "{count} más",
  "site/src/parts/agenda.Say.open: Open the workday": "Abrir la faena",
  "site/src/parts/agenda.Say.plan: Plan the next crew": "Armar la cuadrilla",
  "site/src/parts/agenda.Say.proposed: Next in line for {date, date, full}": "Siguen en turno para el {date, date, full}",
  "site/src/parts/agenda.Say.take_roll: Take the roll": "Pasar lista",
  "site/src/parts/agenda.Say.unfinished: {count, plural, one {A roll to finish} other {# rolls to finish}}": "{count, plural, one {Una lista por terminar} other {# listas por terminar}}",
  "site/src/parts/agenda.Say.workday: {job}, on {date, date, long}": "{job}, el {date, date, long}",
  "site/src/parts/banners.Say.example: A made-up village’s faenas, or days of shared work. Try anything you like.": "Las faenas de una comunidad inventada. Pruebe lo que quiera.",
  "site/src/parts/banners.Say.keeping: Go to the copies": "Ir a las copias",
  "site/src/parts/banners.Say.later_settlement: This device’s date may be wrong. It says {today, date, long}, but the book has a settlement for {holder} on {date, date, long}.": "Puede que la fecha de este aparato esté mal. Dice {today, date, long}, pero el libro tiene días saldados de {holder} con fecha del {date, date, long}.",
  "site/src/parts/banners.Say.not_saved: This browser couldn’t save your last change. Download a copy of the book before you close the page.": "Este navegador no pudo guardar el último cambio. Descargue una copia del libro antes de cerrar la página.",
  "site/src/parts/banners.Say.noted: Noted": "Entendido",
  "site/src/parts/banners.Say.numbered: Two holders had the same name, so the later one is now {name}. Check whether they’re one person.": "Dos titulares tenían el mismo nombre, así que el más reciente ahora es {name}. Revise si son la misma persona.",
  "site/src/parts/banners.Say.open_household: Open that household": "Abrir ese hogar",
  "site/src/parts/banners.Say.open_roll: Open that roll": "Abrir esa lista",
  "site/src/parts/banners.Say.start: Start your own book": "Empezar su libro",
  "site/src/parts/banners.Say.taken_off: {name} was counted for two households on {date, date, long}, so the mark for {holder} was taken off that roll.": "El día de {name} contaba para dos hogares el {date, date, long}, así que se quitó de esa lista lo anotado para {holder}.",
  "site/src/parts/banners.Say.unreadable: The book that’s saved in this browser can’t be read, so the example is shown in its place. Download it before you change anything.": "No se puede leer el libro guardado en este navegador, y en su lugar se muestra el ejemplo. Descárguelo antes de cambiar nada.",
  "site/src/parts/banners.Say.wrong_clock: This device’s date may be wrong. It says {today, date, long}, but the book has a marked roll on {roll, date, long}.": "Puede que la fecha de este aparato esté mal. Dice {today, date, long}, pero el libro tiene una lista marcada del {roll, date, long}.",
  "site/src/parts/disputes.Say.correct: Open the household": "Abrir el hogar",
  "site/src/parts/disputes.Say.resolve: Resolved": "Aclarado",
  "site/src/parts/disputes.Say.resolve_which: Resolved: {figure}": "Aclarado: {figure}",
  "site/src/parts/disputes.Say.title: Figures in dispute": "Cifras reclamadas",
  "site/src/parts/entries.Say.came: Came · {job}": "Vino · {job}",
  "site/src/parts/entries.Say.carried: Carried in": "Saldo anterior",
  "site/src/parts/entries.Say.due: The month’s share fell due": "Se cargó la parte del mes",
  "site/src/parts/entries.Say.entries: Entries": "Movimientos",
  "site/src/parts/entries.Say.given: Given": "Dados",
  "site/src/parts/entries.Say.missed: Missed · {job}": "Faltó · {job}",
  "site/src/parts/entries.Say.owed: Owed": "Le tocan",
  "site/src/parts/entries.Say.pardoned: Excused · {job}": "Con permiso · {job}",
  "site/src/parts/entries.Say.sent: Sent {name} · {job}": "Mandó a {name} · {job}",
  "site/src/parts/entries.Say.settled: Settled": "Saldados",
  "site/src/parts/entries.Say.standing: Standing": "Saldo",
  "site/src/parts/entries.Say.waived: {reason}, so nothing fell due": "{reason}, así que no se cargó nada",
  "site/src/parts/entries.Say.what: Entry": "Movimiento",
  "site/src/parts/kept_days.Say.keep: {count, plural, one {keeps} other {keep}} the days already excused this year, as an exemption for age through today. From tomorrow the new age decides. If the old age was a slip, remove the exemption on the household’s page.": "{count, plural, one {conserva} other {conservan}} los días ya exentos de este año, como una exención por edad hasta hoy. Desde mañana rige la nueva edad. Si la edad anterior fue un error, quite la exención en la página del hogar.",
  "site/src/parts/missing.Say.go_home: Back to the households": "Volver a los hogares",
  "site/src/parts/missing.Say.not_found: The book has no such page": "El libro no tiene esa página",
  "site/src/parts/notice.Say.copied: The notice is copied.": "Se copió el aviso.",
  "site/src/parts/notice.Say.copy_notice: Copy the notice": "Copiar el aviso",
  "site/src/parts/notice.Say.not_copied: This browser wouldn’t copy it.": "Este navegador no permitió copiarlo.",
  "site/src/parts/notice.Say.notice: Faena on {date, date, full}. The job: {job}. Called: {holders}.": "Faena el {date, date, full}. El trabajo: {job}. Se cita a {holders}.",
  "site/src/parts/periods.Say.add: Record one": "Anotar",
  "site/src/parts/periods.Say.between: {from, date, long} to {until, date, long}": "Del {from, date, long} al {until, date, long}",
  "site/src/parts/periods.Say.change: Edit “{period}”": "Editar “{period}”",
  "site/src/parts/periods.Say.none_yet: None is recorded. Age needs no entry here if the register has a date of birth.": "No hay nada anotado. La edad no se anota aquí si el padrón tiene la fecha de nacimiento.",
  "site/src/parts/periods.Say.remove: Remove “{period}”": "Quitar “{period}”",
  "site/src/parts/periods.Say.since: From {from, date, long}, with no last day yet": "Desde el {from, date, long}, todavía sin último día",
  "site/src/parts/periods.Say.title: Offices, exemptions and time away": "Cargos, exenciones y ausencias",
  "site/src/parts/rescue.Say.rescue: Download what was saved": "Descargar lo guardado",
  "site/src/parts/roll_line.Say.call: Call {holder}": "Citar a {holder}",
  "site/src/parts/roll_line.Say.called: Called": "Con cita",
  "site/src/parts/roll_line.Say.came: Came": "Vino",
  "site/src/parts/roll_line.Say.fined: {days, plural, one {Fined # day} other {Fined # days}}": "{days, plural, one {# día de multa} other {# días de multa}}",
  "site/src/parts/roll_line.Say.missed: Missed": "Faltó",
  "site/src/parts/roll_line.Say.pardoned: Excused": "Permiso",
  "site/src/parts/roll_line.Say.sent: Substitute": "Suplente",
  "site/src/parts/roll_line.Say.sent_whom: Sent {name}": "Mandó a {name}",
  "site/src/parts/roll_line.Say.stood_in: Worked for {holder}": "Trabajó por {holder}",
  "site/src/parts/settlements.Say.add: Settle days": "Saldar días",
  "site/src/parts/settlements.Say.after_today: Dated after today, so it doesn’t count yet": "Tiene fecha posterior a hoy, así que todavía no cuenta",
  "site/src/parts/settlements.Say.none_yet: No payment or forgiveness is recorded.": "No hay pagos ni condonaciones.",
  "site/src/parts/settlements.Say.remove: Remove “{settlement}”": "Quitar “{settlement}”",
  "site/src/parts/settlements.Say.title: Days paid or forgiven": "Días pagados o condonados",
  "site/src/parts/year_bands.Say.away: Away": "Ausente",
  "site/src/parts/year_bands.Say.came: Came": "Vino",
  "site/src/parts/year_bands.Say.due: Day owed": "Día cargado",
  "site/src/parts/year_bands.Say.excused: Excused": "Exención",
  "site/src/parts/year_bands.Say.figures: Owed {owed}, gave {given}": "De {owed}, dio {given}",
  "site/src/parts/year_bands.Say.forgiven: Days forgiven": "Días condonados",
  "site/src/parts/year_bands.Say.missed: Missed": "Faltó",
  "site/src/parts/year_bands.Say.paid: Days paid for": "Días pagados",
  "site/src/parts/year_bands.Say.sent: Sent a substitute": "Mandó suplente",
  "site/src/parts/year_bands.Say.settled: settled {days}": "saldó {days}",
  "site/src/parts/year_bands.Say.show_year: Show the dates behind {year}": "Ver las fechas de {year}",
  "site/src/parts/year_picker.Say.year: Year": "Año",
  "site/src/refusals.Say.after_today: A settlement can’t be dated after today.": "No se pueden saldar días con fecha posterior a hoy.",
  "site/src/refusals.Say.agreed_in_future: That assembly hasn’t been held yet.": "Esa asamblea todavía no se celebra.",
  "site/src/refusals.Say.already_counted: {worker} is already counted for {holder} that day. One person’s day goes to one household.": "El día de {worker} ya cuenta para {holder}. El día de una persona se abona a un solo hogar.",
  "site/src/refusals.Say.before_joining: A settlement can’t be dated before the household joined, on {joined, date, long}.": "No se pueden saldar días con fecha anterior a la entrada del hogar al padrón, el {joined, date, long}.",
  "site/src/refusals.Say.before_the_book: The book begins in {year}.": "El libro empieza en {year}.",
  "site/src/refusals.Say.changed: This has been changed in another tab, so nothing was saved. Open it again to see how it stands.": "Esto se cambió en otra pestaña, así que no se guardó nada. Ábralo de nuevo para ver cómo quedó.",
  "site/src/refusals.Say.date_is_taken: That date already has a workday.": "Ya hay una faena en esa fecha.",
  "site/src/refusals.Say.gone: That’s no longer in the book.": "Eso ya no está en el libro.",
  "site/src/refusals.Say.household_has_history: This household is on a roll or has a settlement, so it stays in the book. Give it a last day instead.": "Este hogar aparece en una lista o tiene días saldados, así que se queda en el libro. Mejor anote su último día.",
  "site/src/refusals.Say.in_advance: Nobody settles in advance. That would put the household ahead, on this date or on that of a later settlement. {most, plural, =0 {No days} one {Only # day} other {Only # days}} could be settled on this date.": "Nadie salda por adelantado. El hogar quedaría con días a favor, en esta fecha o en la de un pago o una condonación posterior. En esta fecha {most, plural, =0 {no se puede saldar ningún día} one {solo se puede saldar # día} other {solo se pueden saldar # días}}.",
  "site/src/refusals.Say.later_roll: The book has a marked roll on {date, date, long}, which is after today. No rules can be recorded or withdrawn until the device’s date or that roll is put right.": "El libro tiene una lista marcada del {date, date, long}, que es posterior a hoy. No se pueden anotar ni retirar acuerdos hasta corregir la fecha del aparato o esa lista.",
  "site/src/refusals.Say.later_settlement: The book has a settlement for {holder} on {date, date, long}, which is after today. No rules can be recorded or withdrawn until the device’s date is put right or that settlement is removed.": "El libro tiene días saldados de {holder} con fecha del {date, date, long}, que es posterior a hoy. No se pueden anotar ni retirar acuerdos hasta corregir la fecha del aparato o quitar ese pago o condonación.",
  "site/src/refusals.Say.name_is_blank: Give the holder’s name.": "Indique el nombre de quien es titular.",
  "site/src/refusals.Say.name_is_counted: Someone of that name is already counted for {holder} on {date, date, long}, when this holder worked too. Correct that roll first, or add a nickname to tell them apart.": "Alguien con ese nombre ya cuenta para {holder} el {date, date, long}, cuando también trabajó quien es titular de este hogar. Corrija primero esa lista, o agregue un apodo para distinguirlos.",
  "site/src/refusals.Say.name_is_taken: Another household has that name. Add a second surname or a nickname to tell them apart.": "Otro hogar tiene ese nombre. Agregue el segundo apellido o un apodo para distinguirlos.",
  "site/src/refusals.Say.no_days: Give the days, as a whole number of 1 or more.": "Indique los días, con un número entero de 1 en adelante.",
  "site/src/refusals.Say.no_price: The rules of {year} set no price for a day, so no payment can be dated in that year.": "Los acuerdos de {year} no fijan un precio para el día, así que no se puede anotar un pago con fecha de ese año.",
  "site/src/refusals.Say.not_held_yet: A roll can’t be taken before its day.": "No se puede pasar lista antes del día de la faena.",
  "site/src/refusals.Say.reason_is_blank: Give the assembly’s reason for forgiving the days.": "Indique el motivo de la asamblea para condonar los días.",
  "site/src/refusals.Say.sends_own_holder: A household’s own holder can’t be its usual substitute. Name someone else, or leave it blank.": "Quien es titular del hogar no puede ser su suplente habitual. Indique a otra persona, o déjelo en blanco.",
  "site/src/refusals.Say.year_is_over: That year is over, so its rules are fixed.": "Ese año ya terminó, así que sus acuerdos están fijos.",
  "site/src/screens/account.Say.dispute: Dispute": "Reclamar",
  "site/src/screens/account.Say.dispute_whose: Dispute: {holder}": "Reclamar: {holder}",
  "site/src/screens/account.Say.heading: Account of faenas for {year}": "Informe de faenas de {year}",
  "site/src/screens/account.Say.households: The households": "Los hogares",
  "site/src/screens/account.Say.in_dispute: In dispute: see below.": "Hay reclamo: véase abajo.",
  "site/src/screens/account.Say.president: President of the assembly": "Presidencia de la asamblea",
  "site/src/screens/account.Say.print: Print": "Imprimir",
  "site/src/screens/account.Say.secretary: Secretary": "Secretaría",
  "site/src/screens/account.Say.subtitle: To print and read aloud. Mark a figure as disputed, and its dates are added.": "Para imprimir y leer en voz alta. Si alguien reclama una cifra, se agregan sus fechas.",
  "site/src/screens/account.Say.through: Counted up to {date, date, long}": "Con corte al {date, date, long}",
  "site/src/screens/account.Say.title: Account": "Informe",
  "site/src/screens/account.Say.unmarked: {count, plural, one {# roll isn’t} other {# rolls aren’t}} finished, so some days may be missing.": "{count, plural, one {Hay # lista} other {Hay # listas}} sin terminar, así que pueden faltar días.",
  "site/src/screens/call.Say.as_of: Standings are as they’ll be on that day. A tie goes to whoever has fewer calls waiting, and then to whoever has gone longest without working.": "Los saldos son los de ese día. En un empate va primero quien tiene menos citas pendientes, y luego quien lleva más tiempo sin trabajar.",
  "site/src/screens/call.Say.call: Call this crew": "Citar a esta cuadrilla",
  "site/src/screens/call.Say.cannot_come: Can’t come": "No puede",
  "site/src/screens/call.Say.job: The job": "El trabajo",
  "site/src/screens/call.Say.last_worked: Last worked {date, date, medium}": "Última faena: {date, date, medium}",
  "site/src/screens/call.Say.needs_date: Choose today or a later date.": "Elija hoy o una fecha posterior.",
  "site/src/screens/call.Say.needs_size: Say how many households the job needs.": "Indique cuántos hogares se necesitan.",
  "site/src/screens/call.Say.never_worked: Hasn’t worked yet": "Todavía no ha trabajado",
  "site/src/screens/call.Say.open_it: Open it": "Abrirla",
  "site/src/screens/call.Say.pass_over: Can’t come: {holder}": "No puede: {holder}",
  "site/src/screens/call.Say.proposed: Proposed for {date, date, full}": "Propuesta para el {date, date, full}",
  "site/src/screens/call.Say.put_back: Put back": "Regresar",
  "site/src/screens/call.Say.put_back_whom: Put back {holder}": "Regresar a {holder}",
  "site/src/screens/call.Say.reserves: Next in line": "Siguen en turno",
  "site/src/screens/call.Say.resting: Resting, for the workday of {date, date, medium}": "Descansa, por la faena del {date, date, medium}",
  "site/src/screens/call.Say.short: {count, plural, =0 {No household is available.} one {Only # household is available.} other {Only # households are available.}}": "{count, plural, =0 {No hay ningún hogar disponible.} one {Solo hay # hogar disponible.} other {Solo hay # hogares disponibles.}}",
  "site/src/screens/call.Say.size: Households needed": "Hogares que se necesitan",
  "site/src/screens/call.Say.subtitle: Of the households that are available, those furthest behind come first.": "De los hogares disponibles, van primero los que más deben.",
  "site/src/screens/call.Say.title: Next crew": "Cuadrilla",
  "site/src/screens/call.Say.unavailable: Not available": "No disponibles",
  "site/src/screens/call.Say.waiting: Already called for {dates}": "Ya tiene cita para: {dates}",
  "site/src/screens/household.Say.age: Aged {years}": "{years} años",
  "site/src/screens/household.Say.dates: The dates behind {year}": "Las fechas de {year}",
  "site/src/screens/household.Say.edit_details: Edit": "Editar",
  "site/src/screens/household.Say.joined: Member from {date, date, long}": "En el padrón desde el {date, date, long}",
  "site/src/screens/household.Say.left: Last day {date, date, long}": "Último día: {date, date, long}",
  "site/src/screens/household.Say.no_years: This household’s first year hasn’t begun.": "Todavía no empieza el primer año de este hogar.",
  "site/src/screens/household.Say.remove: Remove": "Quitar",
  "site/src/screens/household.Say.remove_accept: Remove the household": "Quitar el hogar",
  "site/src/screens/household.Say.remove_detail: This is for a household that was entered by mistake. If it has left, give it a last day instead.": "Esto es para un hogar que se anotó por error. Si salió del padrón, mejor anote su último día.",
  "site/src/screens/household.Say.remove_question: Remove {name} from the book?": "¿Quitar a {name} del libro?",
  "site/src/screens/household.Say.years: Year by year": "Año por año",
  "site/src/screens/keeping.Say.another: Another book": "Otro libro",
  "site/src/screens/keeping.Say.another_hint: This browser holds one book at a time.": "Este navegador guarda un solo libro a la vez.",
  "site/src/screens/keeping.Say.copies: Copies": "Copias",
  "site/src/screens/keeping.Say.copies_hint: Clearing this browser’s data erases the book. Download a copy after each workday, and use one to hand the book to the next secretary.": "Si se borran los datos de este navegador, se borra el libro. Descargue una copia después de cada faena, y use una para entregar el libro cuando cambie la secretaría.",
  "site/src/screens/keeping.Say.download: Download a copy": "Descargar una copia",
  "site/src/screens/keeping.Say.open: Open a copy": "Abrir una copia",
  "site/src/screens/keeping.Say.open_accept: Open the book": "Abrir el libro",
  "site/src/screens/keeping.Say.open_detail: It has {households, plural, one {# household} other {# households}} and {workdays, plural, one {# workday} other {# workdays}}, and takes the place of the book that’s open now.": "Tiene {households, plural, one {# hogar} other {# hogares}} y {workdays, plural, one {# faena} other {# faenas}}, y sustituirá al libro que está abierto.",
  "site/src/screens/keeping.Say.open_question: Open the book of {village}?": "¿Abrir el libro de {village}?",
  "site/src/screens/keeping.Say.set_aside: This browser has set aside an earlier book that it couldn’t read. If that’s put right, it can be opened as a copy.": "Este navegador apartó un libro anterior que no pudo leer. Si se corrige, se puede abrir como una copia.",
  "site/src/screens/keeping.Say.start: Start a new book": "Empezar un libro nuevo",
  "site/src/screens/keeping.Say.subtitle: It’s kept in this browser, on this device, and is sent nowhere.": "Se guarda en este navegador, en este aparato, y no se envía a ninguna parte.",
  "site/src/screens/keeping.Say.title: The book": "El libro",
  "site/src/screens/keeping.Say.unreadable: That file isn’t a copy of a workday book, or it’s damaged. Nothing has changed.": "Ese archivo no es una copia de un libro de faenas, o está dañado. No se cambió nada.",
  "site/src/screens/keeping.Say.village: Village’s name": "Nombre de la comunidad",
  "site/src/screens/roll.Say.awaited: Still to mark": "Por marcar",
  "site/src/screens/roll.Say.came: Came": "Vino",
  "site/src/screens/roll.Say.delete: Delete": "Borrar",
  "site/src/screens/roll.Say.delete_accept: Delete the workday": "Borrar la faena",
  "site/src/screens/roll.Say.delete_detail: The days that were given at it, and any fines, go with it.": "También se borran los días que se dieron en ella, y sus multas.",
  "site/src/screens/roll.Say.delete_question: Delete this workday?": "¿Borrar esta faena?",
  "site/src/screens/roll.Say.edit_workday: Edit": "Editar",
  "site/src/screens/roll.Say.everyone: Whole village": "Toda la comunidad",
  "site/src/screens/roll.Say.exempt: Exempt on this date": "Con exención en esta fecha",
  "site/src/screens/roll.Say.left_unmarked: No mark was made for {holders}, whose usual substitute is already counted for another household that day.": "No se marcó a {holders}, porque el día de su suplente habitual ya cuenta para otro hogar.",
  "site/src/screens/roll.Say.listed: On the roll": "En la lista",
  "site/src/screens/roll.Say.marked_ahead: These marks can’t be changed before their day. If this workday’s date is wrong, move it to a past date or delete it.": "Lo marcado no se puede cambiar antes de su día. Si la fecha de esta faena está mal, pásela a una fecha pasada o bórrela.",
  "site/src/screens/roll.Say.missed: Missed": "Faltó",
  "site/src/screens/roll.Say.nobody: No household to show.": "No hay hogares que mostrar.",
  "site/src/screens/roll.Say.not_yet: The roll can be taken from the day itself. Until then, you can change who’s called.": "Se puede pasar lista desde el día de la faena. Mientras tanto, puede cambiar a quién se cita.",
  "site/src/screens/roll.Say.pardoned: Excused for the day": "Con permiso",
  "site/src/screens/roll.Say.rest_came: The rest of the crew came": "El resto de la cuadrilla vino",
  "site/src/screens/roll.Say.search: Find a household": "Buscar un hogar",
  "site/src/screens/roll.Say.sent: Sent a substitute": "Mandó suplente",
  "site/src/screens/rules.Say.add: Record new rules": "Anotar nuevos acuerdos",
  "site/src/screens/rules.Say.agreed_on: Agreed on {date, date, long}": "Acordado el {date, date, long}",
  "site/src/screens/rules.Say.due_dates: Days that fall due on the first of each month": "Días que se cargan el primero de cada mes",
  "site/src/screens/rules.Say.first_rules: The rules that the book began with": "Los acuerdos con que empezó el libro",
  "site/src/screens/rules.Say.goes_back: {year} would go back to these rules:": "En {year} volverían a regir estos acuerdos:",
  "site/src/screens/rules.Say.in_force: In force": "Vigentes",
  "site/src/screens/rules.Say.onward: From {year}": "Desde {year}",
  "site/src/screens/rules.Say.over: Fixed": "Fijos",
  "site/src/screens/rules.Say.span: {first} to {last}": "{first} a {last}",
  "site/src/screens/rules.Say.subtitle: Each year is counted by its own rules. Once a year is over, they’re fixed.": "Cada año se cuenta con sus propios acuerdos. Cuando termina, quedan fijos.",
  "site/src/screens/rules.Say.title: The assembly’s rules": "Acuerdos de la asamblea",
  "site/src/screens/rules.Say.to_come: Still to come": "Por venir",
  "site/src/screens/rules.Say.withdraw: Withdraw": "Retirar",
  "site/src/screens/rules.Say.withdraw_accept: Withdraw the rules": "Retirar los acuerdos",
  "site/src/screens/rules.Say.withdraw_question: Withdraw the rules for {year}?": "¿Retirar los acuerdos de {year}?",
  "site/src/screens/rules.Say.withdraw_year: Withdraw the rules for {year}": "Retirar los acuerdos de {year}",
  "site/src/screens/village.Say.add: Add a household": "Agregar un hogar",
  "site/src/screens/village.Say.as_of: How each household stands on {date, date, long}": "Cómo va cada hogar al {date, date, long}",
  "site/src/screens/village.Say.carried: Carried in": "Saldo anterior",
  "site/src/screens/village.Say.days_behind: Days still owed": "Días que se deben",
  "site/src/screens/village.Say.days_given: Days given in {year}": "Días dados en {year}",
  "site/src/screens/village.Say.given: Given": "Dados",
  "site/src/screens/village.Say.household: Household": "Hogar",
  "site/src/screens/village.Say.households_behind: Households behind": "Hogares que deben",
  "site/src/screens/village.Say.left: Last day {date, date, medium}": "Último día: {date, date, medium}",
  "site/src/screens/village.Say.no_households: There are no households in this year.": "No hay hogares en este año.",
  "site/src/screens/village.Say.others: {count} more in the register": "{count} más en el padrón",
  "site/src/screens/village.Say.others_hint: These households had left before this year, or hadn’t yet joined.": "Estos hogares salieron antes de este año, o todavía no entraban.",
  "site/src/screens/village.Say.out_of: {part} of {whole}": "{part} de {whole}",
  "site/src/screens/village.Say.owed: Owed": "Le tocan",
  "site/src/screens/village.Say.search: Find a household": "Buscar un hogar",
  "site/src/screens/village.Say.settled: Settled": "Saldados",
  "site/src/screens/village.Say.title: Households": "Hogares",
  "site/src/screens/village.Say.workdays_held: Workdays in {year}": "Faenas en {year}",
  "site/src/screens/workdays.Say.add: Log a workday": "Anotar una faena",
  "site/src/screens/workdays.Say.awaited: {count} to mark": "{count} por marcar",
  "site/src/screens/workdays.Say.given: Days given": "Días dados",
  "site/src/screens/workdays.Say.job: Job": "Trabajo",
  "site/src/screens/workdays.Say.no_workdays: No workday has been logged yet.": "Todavía no se ha anotado ninguna faena.",
  "site/src/screens/workdays.Say.not_taken: Not taken": "Sin pasar",
  "site/src/screens/workdays.Say.roll: Roll": "Lista",
  "site/src/screens/workdays.Say.search: Find a workday": "Buscar una faena",
  "site/src/screens/workdays.Say.subtitle: Open one to take its roll, or to correct it.": "Abra una para pasar lista o para corregirla.",
  "site/src/screens/workdays.Say.taken: Taken": "Completa",
  "site/src/screens/workdays.Say.title: Workdays": "Faenas",
  "site/src/screens/workdays.Say.upcoming: Coming up": "Próxima",
  "site/src/wording/account.Say.age: Excused for age {dates}.": "Con exención por edad {dates}.",
  "site/src/wording/account.Say.ahead: {days, plural, one {# day} other {# days}} ahead": "con {days, plural, one {# día} other {# días}} a favor",
  "site/src/wording/account.Say.all_forgiven: {days, plural, one {# day was} other {# days were}} forgiven.": "{days, plural, one {Se condonó # día} other {Se condonaron # días}}.",
  "site/src/wording/account.Say.all_paid: {days, plural, one {# day was} other {# days were}} paid for, with {pesos, plural, one {# peso} other {# pesos}}.": "{days, plural, one {Se pagó # día} other {Se pagaron # días}}, con {pesos, plural, one {# peso} other {# pesos}}.",
  "site/src/wording/account.Say.apart: Apart from that, {holders}.": "Aparte de eso, {holders}.",
  "site/src/wording/account.Say.arrears: {households, plural, one {# household is} other {# households are}} behind, by {days, plural, one {# day} other {# days}} in all.": "{households, plural, one {# hogar debe} other {# hogares deben}} {days, plural, one {# día} other {# días}} en total.",
  "site/src/wording/account.Say.away: Away {dates}.": "Ausente {dates}.",
  "site/src/wording/account.Say.away_unexcused: Away, but not excused, {dates}.": "Ausente, sin exención, {dates}.",
  "site/src/wording/account.Say.began: began {standing}": "empezó {standing}",
  "site/src/wording/account.Say.behind: {days, plural, one {# day} other {# days}} behind": "debiendo {days, plural, one {# día} other {# días}}",
  "site/src/wording/account.Say.between: from {from, date, long} to {until, date, long}": "del {from, date, long} al {until, date, long}",
  "site/src/wording/account.Say.elder: Excused for age.": "Con exención por edad.",
  "site/src/wording/account.Say.elder_from: Excused for age from {birthday, date, long}.": "Con exención por edad desde el {birthday, date, long}.",
  "site/src/wording/account.Say.ended: ended {standing}": "quedó {standing}",
  "site/src/wording/account.Say.even: up to date": "al corriente",
  "site/src/wording/account.Say.excess_forgiveness: The forgiveness of {date, date, long} is more than was owed, and left the household {standing} that day. That’s for the assembly to decide.": "La condonación del {date, date, long} es mayor que lo que se debía, y ese día el hogar quedó {standing}. Le toca decidir a la asamblea.",
  "site/src/wording/account.Say.excess_payment: The payment of {date, date, long} is more than was owed, and left the household {standing} that day. That’s for the assembly to decide.": "El pago del {date, date, long} es mayor que lo que se debía, y ese día el hogar quedó {standing}. Le toca decidir a la asamblea.",
  "site/src/wording/account.Say.fines: {fines, plural, one {# of them a fine} other {# of them fines}}": "{fines, number} de ellos de multa",
  "site/src/wording/account.Say.forgiven: was forgiven {days, number}": "{days, plural, one {se le condonó #} other {se le condonaron #}}",
  "site/src/wording/account.Say.gave: gave {days, plural, =0 {none} other {#}}": "{days, plural, =0 {no dio ninguno} other {dio #}}",
  "site/src/wording/account.Say.held: The village held {workdays, plural, =0 {no workdays} one {# workday} other {# workdays}}, and {days, plural, =0 {no days were} one {# day was} other {# days were}} given.": "La comunidad {workdays, plural, =0 {no hizo faenas} one {hizo # faena} other {hizo # faenas}}, y {days, plural, =0 {no se dio ningún día} one {se dio # día} other {se dieron # días}} de trabajo.",
  "site/src/wording/account.Say.illness: Excused for illness {dates}.": "Con exención por enfermedad {dates}.",
  "site/src/wording/account.Say.joined: Joined on {date, date, long}.": "Entró al padrón el {date, date, long}.",
  "site/src/wording/account.Say.left: Left on {date, date, long}.": "Salió del padrón el {date, date, long}.",
  "site/src/wording/account.Say.left_owing: {holder} left {days, plural, one {# day} other {# days}} behind": "{holder} salió del padrón debiendo {days, plural, one {# día} other {# días}}",
  "site/src/wording/account.Say.named_office: Excused as {office} {dates}.": "Con exención como {office} {dates}.",
  "site/src/wording/account.Say.no_arrears: No household is behind.": "Ningún hogar debe días.",
  "site/src/wording/account.Say.office: Excused for office {dates}.": "Con exención por cargo {dates}.",
  "site/src/wording/account.Say.only_a_fine: which was a fine": "que fue de multa",
  "site/src/wording/account.Say.owed: owed {days, plural, =0 {no days} one {# day} other {# days}}": "{days, plural, =0 {no le tocó ningún día} one {le tocó # día} other {le tocaron # días}}",
  "site/src/wording/account.Say.paid: paid {pesos, plural, one {# peso} other {# pesos}} for {days, number}": "pagó {pesos, plural, one {# peso} other {# pesos}} por {days, number}",
  "site/src/wording/account.Say.since: since {from, date, long}": "desde el {from, date, long}",
  "site/src/wording/account.Say.still_owing: {holder} has left and is still {days, plural, one {# day} other {# days}} behind": "{holder} salió del padrón y todavía debe {days, plural, one {# día} other {# días}}",
  "site/src/wording/evidence.Say.came: {date, date, long}: came. {job}.": "{date, date, long}: vino. {job}.",
  "site/src/wording/evidence.Say.carried: Began the year {standing}": "Empezó el año {standing}",
  "site/src/wording/evidence.Say.closing: It ended {year} {standing}.": "Terminó {year} {standing}.",
  "site/src/wording/evidence.Say.due: {date, date, long}: {days, plural, one {# day} other {# days}} fell due.": "{date, date, long}: {days, plural, one {se le cargó # día} other {se le cargaron # días}}.",
  "site/src/wording/evidence.Say.ended: Ended {standing}": "Quedó {standing}",
  "site/src/wording/evidence.Say.forgiven: {date, date, long}: was forgiven {days, plural, one {# day} other {# days}}.": "{date, date, long}: {days, plural, one {se le condonó # día} other {se le condonaron # días}}.",
  "site/src/wording/evidence.Say.given: Gave {days, plural, =0 {no days} one {# day} other {# days}}": "{days, plural, =0 {No dio ningún día} one {Dio # día} other {Dio # días}}",
  "site/src/wording/evidence.Say.missed: {date, date, long}: missed the workday{days, plural, =0 {} one {, which added # day} other {, which added # days}}. {job}.": "{date, date, long}: faltó a la faena{days, plural, =0 {} one {, con # día de multa} other {, con # días de multa}}. {job}.",
  "site/src/wording/evidence.Say.nothing: The book has no dates for this figure.": "El libro no tiene fechas para esta cifra.",
  "site/src/wording/evidence.Say.opening: The household entered this book {standing}.": "El hogar entró a este libro {standing}.",
  "site/src/wording/evidence.Say.owed: Owed {days, plural, =0 {no days} one {# day} other {# days}}": "{days, plural, =0 {No le tocó ningún día} one {Le tocó # día} other {Le tocaron # días}}",
  "site/src/wording/evidence.Say.paid: {date, date, long}: paid {pesos, plural, one {# peso} other {# pesos}} for {days, plural, one {# day} other {# days}}.": "{date, date, long}: pagó {pesos, plural, one {# peso} other {# pesos}} por {days, plural, one {# día} other {# días}}.",
  "site/src/wording/evidence.Say.pardoned: {date, date, long}: was excused from the workday. {job}.": "{date, date, long}: tuvo permiso para faltar. {job}.",
  "site/src/wording/evidence.Say.sent: {date, date, long}: sent {name}. {job}.": "{date, date, long}: mandó a {name}. {job}.",
  "site/src/wording/evidence.Say.settled: Settled {days, plural, =0 {no days} one {# day} other {# days}}": "{days, plural, =0 {No saldó ningún día} one {Saldó # día} other {Saldó # días}}",
  "site/src/wording/evidence.Say.stood_in: {date, date, long}: worked for {holder}, who was credited with the day.": "{date, date, long}: trabajó por {holder}, a quien se le abonó el día.",
  "site/src/wording/evidence.Say.waived: {date, date, long}: nothing fell due. {reason}.": "{date, date, long}: no se le cargó nada. {reason}.",
  "site/src/wording/rules.Say.excused_by_age: A holder is excused while in office, and from the age of {age}.": "Hay exención mientras se tiene un cargo, y desde los {age} años de edad.",
  "site/src/wording/rules.Say.excused_by_office: A holder is excused while in office.": "Hay exención mientras se tiene un cargo.",
  "site/src/wording/rules.Say.fine: Missing a workday adds {days, plural, =0 {no days} one {# day} other {# days}}.": "{days, plural, =0 {Faltar a una faena no lleva multa} one {Faltar a una faena agrega # día} other {Faltar a una faena agrega # días}}.",
  "site/src/wording/rules.Say.no_price: No price is set for a day.": "No hay un precio acordado para el día.",
  "site/src/wording/rules.Say.no_rest: A household may be proposed for one workday after another.": "Se puede proponer a un hogar para una faena tras otra.",
  "site/src/wording/rules.Say.price: A day can be paid for with {pesos, plural, one {# peso} other {# pesos}}.": "Un día se puede pagar con {pesos, plural, one {# peso} other {# pesos}}.",
  "site/src/wording/rules.Say.quota: Each household owes {days, plural, one {# day} other {# days}} a year.": "A cada hogar {days, plural, one {le toca # día} other {le tocan # días}} al año.",
  "site/src/wording/rules.Say.rest: A household isn’t proposed within {days, plural, one {# day} other {# days}} of another workday of its own.": "No se propone a un hogar que tenga otra faena a {days, plural, one {# día} other {# días}} o menos.",
  "site/src/words.Say.age: Excused for age": "Exención por edad",
  "site/src/words.Say.ahead: {days, plural, one {# day ahead} other {# days ahead}}": "{days, plural, one {# día a favor} other {# días a favor}}",
  "site/src/words.Say.away: Away": "Ausente",
  "site/src/words.Say.behind: {days, plural, one {# day behind} other {# days behind}}": "{days, plural, one {Debe # día} other {Debe # días}}",
  "site/src/words.Say.ditch: Ditch": "Zanja",
  "site/src/words.Say.even: Up to date": "Al corriente",
  "site/src/words.Say.firebreak: Firebreak": "Brecha cortafuego",
  "site/src/words.Say.forgiven: Forgiven {days, plural, one {# day} other {# days}}": "{days, plural, one {Se le condonó # día} other {Se le condonaron # días}}",
  "site/src/words.Say.illness: Excused for illness": "Exención por enfermedad",
  "site/src/words.Say.office: In office": "Con cargo",
  "site/src/words.Say.other: Other work": "Otro trabajo",
  "site/src/words.Say.paid: Paid {pesos, plural, one {# peso} other {# pesos}} for {days, plural, one {# day} other {# days}}": "Pagó {pesos, plural, one {# peso} other {# pesos}} por {days, plural, one {# día} other {# días}}",
  "site/src/words.Say.road: Road": "Camino",
  "site/src/words.Say.short_ahead: {days} ahead": "{days} a favor",
  "site/src/words.Say.short_behind: {days} behind": "Debe {days}",
  "site/src/words.Say.usually_sends: Usually sends {name}": "Suele mandar a {name}",
  "text: (what you haven't saved will be lost)": "(se perderá lo que no haya guardado)",
  "text: A change wasn't kept, because its item has been closed, replaced or removed.": "No se guardó un cambio, porque su elemento se cerró, se sustituyó o se quitó.",
  "text: Cancel": "Cancelar",
  "text: Dismiss": "Cerrar",
  "text: Enter the year in full.": "Escriba el año completo.",
  "text: No matches": "Sin coincidencias",
  "text: Notifications": "Avisos",
  "text: OK": "Aceptar",
  "text: Reload": "Volver a cargar",
  "text: Something went wrong.": "Algo salió mal.",
  "text: Suggestions": "Sugerencias",
  "text: That changed just as you pressed it, so nothing was done. Please check it and press again.": "Eso cambió justo cuando lo presionó, así que no se hizo nada. Revíselo y presione de nuevo.",
  "text: That could be two numbers. Write {whole} or {decimal}.": "Eso podría ser dos números. Escriba {whole} o {decimal}.",
  "text: The server can't be reached. Please try again.": "No hay conexión con el servidor. Intente de nuevo.",
  "text: There's nothing at this address.": "No hay nada en esta dirección.",
  "text: This browser is too old for this page, so parts of it may not work.": "Este navegador es muy antiguo para esta página, y puede que algunas partes no funcionen.",
  "text: This isn't valid.": "Esto no es válido.",
  "text: This page changed before you could answer “{text}”": "La página cambió antes de que pudiera responder “{text}”",
  "text: This page couldn't be brought up to date. It will keep trying.": "No se pudo actualizar la página. Se seguirá intentando.",
  "text: This page did not load fully.": "La página no se cargó por completo.",
  "text: This page has changed, and your text may not have been saved. You had typed: “{text}”": "La página cambió, y puede que su texto no se haya guardado. Había escrito: “{text}”",
  "text: You typed {typed}, which this field would take for {value}.": "Escribió {typed}, que este campo tomaría como {value}.",
  "text: Your changes couldn't be saved on this device.": "No se pudieron guardar los cambios en este aparato."
}
