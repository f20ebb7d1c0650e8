{
  "deps/extra/data_table/data_table.Say.table_search: Search": "Buscar",
  "deps/extra/data_table/data_table.Say.table_filter: Filter by {column}": "Filtrar por {column}",
  "deps/extra/data_table/data_table.Say.table_filter_in_use: Filter by {column} ({count, number})": "Filtrar por {column} ({count, number})",
  "deps/extra/data_table/data_table.Say.table_yes: Yes": "Sí",
  "deps/extra/data_table/data_table.Say.table_no: No": "No",
  "deps/extra/data_table/data_table.Say.table_number: {n, number}": "{n, number}",
  "deps/extra/data_table/data_table.Say.table_reset: Reset": "Restablecer",
  "deps/extra/data_table/data_table.Say.table_columns: Columns": "Columnas",
  "deps/extra/data_table/data_table.Say.table_resize: Resize {column}": "Cambiar el ancho de {column}",
  "deps/extra/data_table/data_table.Say.table_sort: Sort by": "Ordenar por",
  "deps/extra/data_table/data_table.Say.table_unsorted: Default order": "Orden habitual",
  "deps/extra/data_table/data_table.Say.table_ascending: {column}, ascending": "{column}, ascendente",
  "deps/extra/data_table/data_table.Say.table_descending: {column}, descending": "{column}, descendente",
  "deps/extra/data_table/data_table.Say.table_sort_rank: {column}, sort {rank, number}": "{column}, orden {rank, number}",
  "deps/extra/data_table/data_table.Say.table_blank: (blank)": "(vacío)",
  "deps/extra/data_table/data_table.Say.table_loading: Loading…": "Cargando…",
  "deps/extra/data_table/data_table.Say.table_no_rows: Nothing here yet": "Aún no hay nada",
  "deps/extra/data_table/data_table.Say.table_no_matches: No results": "Sin resultados",
  "deps/extra/data_table/data_table.Say.table_no_matches_hint: Try other words, or fewer filters.": "Prueba con otras palabras o con menos filtros.",
  "deps/extra/data_table/data_table.Say.table_clear_filters: Clear filters": "Quitar filtros",
  "deps/extra/data_table/data_table.Say.table_select_row: Select {row}": "Seleccionar {row}",
  "deps/extra/data_table/data_table.Say.table_select_page: Select all rows shown": "Seleccionar las filas visibles",
  "deps/extra/data_table/data_table.Say.table_select_all: Select all {total, number}": "Seleccionar las {total, number}",
  "deps/extra/data_table/data_table.Say.table_selected: {count, number} of {total, number} selected": "{count, number} de {total, number} seleccionadas",
  "deps/extra/data_table/data_table.Say.table_clear_selection: Clear selection": "Quitar la selección",
  "deps/extra/data_table/data_table.Say.table_showing: {first, number}–{last, number} of {total, number}": "{first, number}–{last, number} de {total, number}",
  "deps/extra/data_table/data_table.Say.table_page_size: Rows per page": "Filas por página",
  "deps/extra/data_table/pagination.Say.pagination_pages: Pages": "Páginas",
  "deps/extra/data_table/pagination.Say.pagination_page: Page {page, number}": "Página {page, number}",
  "deps/extra/data_table/pagination.Say.pagination_number: {page, number}": "{page, number}",
  "deps/extra/data_table/pagination.Say.pagination_previous: Previous page": "Página anterior",
  "deps/extra/data_table/pagination.Say.pagination_next: Next page": "Página siguiente",
  "site/src/answer_form.Say.took: {minutes, plural, =0 {You were already at the station.} one {You took # minute.} other {You took # minutes.}}": "{minutes, plural, =0 {Ya estabas en el cuartel.} one {Tardaste # minuto.} other {Tardaste # minutos.}}",
  "site/src/answer_form.Say.changed_record: This arrival counts you as {saved}, but the captain's record now has you as {recorded} on that day.": "Esta llegada te cuenta como {saved}, pero el registro del capitán ahora te tiene como {recorded} ese día.",
  "site/src/answer_form.Say.both: a driver and a leader": "conductor y jefe de dotación",
  "site/src/answer_form.Say.driver: a driver": "conductor",
  "site/src/answer_form.Say.leader: a leader": "jefe de dotación",
  "site/src/answer_form.Say.neither: neither a driver nor a leader": "bombero sin habilitaciones",
  "site/src/answers_screen.Say.reminder: {count, plural, one {# callout needs} other {# callouts need}} your answer.": "{count, plural, one {# llamado espera} other {# llamados esperan}} tu respuesta.",
  "site/src/asking_screen.Say.callouts: {count, plural, one {# callout} other {# callouts}}": "{count, plural, one {# llamado} other {# llamados}}",
  "site/src/asking_screen.Say.show_all: Show all {count}": "Ver los {count}",
  "site/src/company_screen.Say.change: Edit {name}'s qualifications": "Editar las habilitaciones de {name}",
  "site/src/people_screen.Say.change: Change {name}'s account": "Cambiar la cuenta de {name}",
  "site/src/company_screen.Say.since: Since {first}": "Desde el {first}",
  "site/src/company_screen.Say.starting: From {first}": "A partir del {first}",
  "site/src/company_screen.Say.between: {first} to {last}": "Del {first} al {last}",
  "site/src/crew_views.Say.could_leave: It could have left at {time}, with:": "Pudo salir a las {time}, con:",
  "site/src/crew_views.Say.turnout: {count, plural, one {# person has} other {# people have}} reported arriving. A crew is four.": "{count, plural, one {# persona informó} other {# personas informaron}} su llegada. La dotación es de cuatro.",
  "site/src/figure_views.Say.crewed: {count} of {total} had a crew": "{count} de {total} con dotación",
  "site/src/figure_views.Say.share: {count} of {total}": "{count} de {total}",
  "site/src/figure_views.Say.confirmed: {count} confirmed": "{count, plural, one {# confirmado} other {# confirmados}}",
  "site/src/figure_views.Say.certain: {count} for certain": "{count} con certeza",
  "site/src/overview_screen.Say.left_out: {count, plural, one {# entry is left out, since it was} other {# entries are left out, since they were}} recorded by mistake.": "{count, plural, one {# llamado queda fuera, porque se registró} other {# llamados quedan fuera, porque se registraron}} por error.",
  "site/src/people_screen.Say.let_in: Let {name} in": "Aceptar a {name}",
  "site/src/people_screen.Say.promote: Make {name} a captain?": "¿Dar a {name} el rol de capitán?",
  "site/src/status_views.Say.awaited: {count, plural, one {# person on the attendance list is} other {# people on the attendance list are}} awaited.": "{count, plural, one {Hay # persona pendiente} other {Hay # personas pendientes}} en la lista de asistencia.",
  "site/src/status_views.Say.outdated: {count, plural, one {# arrival is} other {# arrivals are}} out of date.": "{count, plural, one {Hay # llegada desactualizada} other {Hay # llegadas desactualizadas}}.",
  "site/src/status_views.Say.best_case: Best case: a full crew in {minutes, plural, one {# minute} other {# minutes}}.": "En el mejor caso: dotación completa en {minutes, plural, one {# minuto} other {# minutos}}.",
  "site/src/training_card.Say.as_driver: {name}, as a driver": "{name}, para conducir",
  "site/src/training_card.Say.as_leader: {name}, as a leader": "{name}, para ir a cargo",
  "site/src/training_card.Say.completed: {count, plural, one {# more callout} other {# more callouts}} with a crew": "{count, plural, one {# llamado más} other {# llamados más}} con dotación",
  "site/src/training_card.Say.sooner: {count, plural, one {# crew} other {# crews}} sooner, by {minutes, plural, one {# minute} other {# minutes}} in all": "{count, plural, one {# dotación lista} other {# dotaciones listas}} antes, {minutes, plural, one {# minuto} other {# minutos}} en total",
  "site/src/words.Say.complete: {minutes, plural, =0 {Full crew at once} one {Full crew in # minute} other {Full crew in # minutes}}": "{minutes, plural, =0 {Dotación completa de inmediato} one {Dotación completa en # minuto} other {Dotación completa en # minutos}}",
  "document: Full Crew": "Dotación Completa",
  "text: Keep mine": "Conservar lo mío",
  "text: Use theirs": "Usar el otro cambio",
  "text: This changed while you were editing.": "Esto cambió mientras editabas.",
  "text: This isn't valid.": "Esto no es válido.",
  "text: Enter a whole number.": "Ingresa un número entero.",
  "text: Enter a date.": "Ingresa una fecha.",
  "text: Enter a time.": "Ingresa una hora.",
  "text: Choose one of the options.": "Elige una de las opciones.",
  "text: Part of this form may not have loaded. Continue anyway?": "Puede que parte de este formulario no se haya cargado. ¿Continuar de todos modos?",
  "text: This form hasn't finished loading. Please try again.": "Este formulario no ha terminado de cargar. Inténtalo de nuevo.",
  "text: Done": "Listo",
  "text: This page changed before you could answer “{text}”": "Esta página cambió antes de que pudieras responder “{text}”",
  "text: Signing out. Please keep this page open while your changes are sent.": "Cerrando la sesión. Mantén esta página abierta mientras se envían tus cambios.",
  "text: You're signed out on this device. Waiting for the server.": "Cerraste la sesión en este dispositivo. Esperando al servidor.",
  "text: There's nothing at this address.": "No hay nada en esta dirección.",
  "text: That wasn't saved, because the server can't be reached. Please try again.": "No se guardó, porque no hay conexión con el servidor. Inténtalo de nuevo.",
  "text: Something wasn't saved, because you were being signed in or out. Please try again.": "Algo no se guardó, porque tu sesión se estaba abriendo o cerrando. Inténtalo de nuevo.",
  "text: {reason} An earlier try may have been saved, so please check.": "{reason} Puede que se haya guardado un intento anterior, así que revísalo.",
  "text: Part of it may have been done, so please check.": "Puede que se haya hecho una parte, así que revísalo.",
  "text: That wasn't saved, because this has changed since you opened it. Please check it and try again.": "No se guardó, porque esto cambió desde que lo abriste. Revísalo e inténtalo de nuevo.",
  "text: A change wasn't kept, because its item has been closed, replaced or removed.": "Un cambio no se conservó, porque su elemento se cerró, se reemplazó o se eliminó.",
  "text: Waiting for the server. Please keep this page open.": "Esperando al servidor. Mantén esta página abierta.",
  "text: This page couldn't be brought up to date. It will keep trying.": "No se pudo actualizar esta página. Seguirá intentándolo.",
  "text: It will keep trying.": "Seguirá intentándolo.",
  "text: That was saved, but this page couldn't be brought up to date. {reason}": "Se guardó, pero no se pudo actualizar esta página. {reason}",
  "text: A change made by the previous account may or may not have been saved.": "No se sabe si se guardó un cambio de la cuenta anterior.",
  "text: Your last change may not have been saved before you left. Please check.": "Puede que tu último cambio no se guardara antes de que salieras. Revísalo.",
  "text: Your last change wasn't saved before you left.": "Tu último cambio no se guardó antes de que salieras.",
  "text: There have been too many tries. Please wait a while, and try again.": "Hubo demasiados intentos. Espera un rato e inténtalo de nuevo.",
  "text: Your earlier try was saved, so this one wasn't sent. Please check.": "Tu intento anterior se guardó, así que este no se envió. Revísalo.",
  "text: Your earlier try may have been saved, so this one wasn't sent. Please check, and try again if you still need to.": "Puede que tu intento anterior se haya guardado, así que este no se envió. Revísalo, y repítelo si hace falta.",
  "text: That didn't get through, and wasn't saved. Please try again.": "No llegó al servidor y no se guardó. Inténtalo de nuevo.",
  "text: This page is out of date. Please reload it.": "Esta página está desactualizada. Vuelve a cargarla.",
  "text: That was saved, but this page is out of date. Please reload it.": "Se guardó, pero esta página está desactualizada. Vuelve a cargarla.",
  "text: That was saved, but the server's reply was lost. Please reload the page.": "Se guardó, pero se perdió la respuesta del servidor. Vuelve a cargar la página.",
  "text: The server isn't answering, so your change may not have been saved. This page will keep checking.": "El servidor no responde, así que puede que tu cambio no se haya guardado. Esta página seguirá revisando.",
  "text: The change that this page was checking on was saved after all.": "El cambio que esta página revisaba sí se guardó.",
  "text: That was the same as your earlier try, so it's been saved only once.": "Era igual a tu intento anterior, así que se guardó una sola vez.",
  "text: The server refused to sign you out, so you may still be signed in.": "El servidor no cerró tu sesión, así que puede seguir abierta.",
  "text: The server didn't answer. Please try again.": "El servidor no respondió. Inténtalo de nuevo.",
  "text: You're signed in now. Please try again.": "Ya iniciaste sesión. Inténtalo de nuevo.",
  "text: Dismiss": "Cerrar",
  "text: Some changes haven't been saved. Sign out anyway?": "Hay cambios sin guardar. ¿Cerrar la sesión de todos modos?",
  "text: This page has changed, and your text may not have been saved. You had typed: “{text}”": "Esta página cambió, y puede que tu texto no se haya guardado. Habías escrito: “{text}”",
  "text: Enter the year in full.": "Ingresa el año completo.",
  "text: That could be two numbers. Write {whole} or {decimal}.": "Eso puede leerse de dos formas. Escribe {whole} o {decimal}.",
  "text: A row": "Una fila",
  "text: {row} was removed while you were editing, and you've changed it.": "{row} se eliminó mientras editabas, y tú la cambiaste.",
  "text: {row} changed while you were editing, and you've removed it.": "{row} cambió mientras editabas, y tú la eliminaste.",
  "text: These were put in another order while you were editing.": "El orden cambió mientras editabas.",
  "text: This changed to “{text}” while you were editing.": "Esto cambió a “{text}” mientras editabas.",
  "text: This page changed as it loaded, so nothing was done. Please try again.": "Esta página cambió al cargar, así que no se hizo nada. Inténtalo de nuevo.",
  "text: Some of what you typed was missed while the form was busy. Please check the form before you send it.": "Parte de lo que escribiste se perdió mientras el formulario estaba ocupado. Revísalo antes de enviarlo.",
  "text: The form was busy, so it didn't take what you typed: “{text}”": "El formulario estaba ocupado y no recibió lo que escribiste: “{text}”",
  "text: The form was busy, so your last press didn't count.": "El formulario estaba ocupado, así que tu último toque no contó.",
  "text: This is required.": "Este dato es obligatorio.",
  "text: That changed just as you pressed it, so nothing was done. Please check it and press again.": "Eso cambió justo al presionarlo, así que no se hizo nada. Revísalo y presiona de nuevo.",
  "text: Please sign in.": "Inicia sesión.",
  "text: Enter a name of up to 100 characters.": "Ingresa un nombre de hasta 100 caracteres.",
  "text: Give the time to the minute.": "Indica la hora sin segundos.",
  "text: Keep the place to 120 characters.": "El lugar puede tener hasta 120 caracteres.",
  "text: Check the year.": "Revisa el año.",
  "text: Enter whole minutes, from 0 to 1,440.": "Ingresa minutos enteros, de 0 a 1440.",
  "text: A qualification can't end before it begins.": "Una habilitación no puede terminar antes de empezar.",
  "text: Your password has been changed.": "Tu contraseña se cambió.",
  "text: Current password": "Contraseña actual",
  "text: New password": "Contraseña nueva",
  "text: Change password": "Cambiar la contraseña",
  "text: Your name has been saved.": "Tu nombre se guardó.",
  "text: Name": "Nombre",
  "text: Save name": "Guardar el nombre",
  "text: Your account": "Tu cuenta",
  "text: Sign out": "Cerrar sesión",
  "text: Minutes from the alarm to the station": "Minutos desde la alarma hasta el cuartel",
  "text: 0 if you were already there": "0 si ya estabas ahí",
  "text: Report": "Informar",
  "text: I didn't go": "No asistí",
  "text: Cancel": "Cancelar",
  "text: Update my arrival": "Actualizar mi llegada",
  "text: Change": "Cambiar",
  "text: Withdraw": "Retirar",
  "text: You didn't go.": "No asististe.",
  "text: Your answers": "Tus respuestas",
  "text: Only you can give or change these. The company sees your arrivals, and only captains see the answer “I didn't go”.": "Solo tú puedes darlas o cambiarlas. La compañía ve tus llegadas, y solo los capitanes ven la respuesta “No asistí”.",
  "text: Waiting for your answer": "Esperan tu respuesta",
  "text: You're up to date. To answer another callout, open it from the list of callouts.": "Estás al día. Para responder otro llamado, ábrelo desde la lista de llamados.",
  "text: Your qualifications were corrected": "Tus habilitaciones fueron corregidas",
  "text: Update them all": "Actualizarlas todas",
  "text: Your latest answers": "Tus últimas respuestas",
  "text: Answer now": "Responder",
  "text: Go to the chart": "Ir al gráfico",
  "text: Date": "Fecha",
  "text: Time of the alarm": "Hora de la alarma",
  "text: Kind": "Tipo",
  "text: Place": "Lugar",
  "text: Optional": "Opcional",
  "text: Record a callout": "Registrar un llamado",
  "text: Correct this callout": "Corregir este llamado",
  "text: Save": "Guardar",
  "text: Record": "Registrar",
  "text: Edit": "Editar",
  "text: Your answer": "Tu respuesta",
  "text: Arrivals": "Llegadas",
  "text: Mark as recorded by mistake": "Marcar como registrado por error",
  "text: Take the mark off": "Quitar la marca",
  "text: Recorded by mistake": "Registrado por error",
  "text: It's left out of the chart and its figures.": "Queda fuera del gráfico y de sus cifras.",
  "text: Delete this callout?": "¿Eliminar este llamado?",
  "text: Delete": "Eliminar",
  "text: No full crew": "Sin dotación",
  "text: Alarm": "Alarma",
  "text: Emergency": "Emergencia",
  "text: Came": "Llegaron",
  "text: Full crew in": "Dotación en",
  "text: Result": "Resultado",
  "text: Waiting for": "Esperando",
  "text: Callouts": "Llamados",
  "text: No callouts have been recorded yet.": "Aún no se ha registrado ningún llamado.",
  "text: The truck was waiting for a driver.": "El carro esperaba a un conductor.",
  "text: The truck was waiting for a leader.": "El carro esperaba a un jefe de dotación.",
  "text: The truck was waiting for both a driver and a leader.": "El carro esperaba a un conductor y a un jefe de dotación.",
  "text: The truck was waiting for a second driver or leader, since one person can't do both.": "El carro esperaba a otro conductor o jefe, porque una persona no puede hacer ambas cosas.",
  "text: The truck had a driver and a leader, and was waiting for more hands.": "El carro tenía conductor y jefe, y esperaba más personal.",
  "text: A full crew was already at the station.": "Ya había una dotación completa en el cuartel.",
  "text: Nobody has reported arriving.": "Nadie ha informado su llegada.",
  "text: A driver": "Conductor",
  "text: A leader": "Jefe de dotación",
  "text: A driver and a leader": "Conductor y jefe",
  "text: A second driver or leader": "Otro conductor o jefe",
  "text: More hands": "Más personal",
  "text: No wait": "Sin espera",
  "text: No arrivals reported": "Sin llegadas informadas",
  "text: Driver": "Conductor",
  "text: Leader": "Jefe de dotación",
  "text: Company": "Compañía",
  "text: An arrival counts with the qualifications that its volunteer held on the day of the callout.": "Cada llegada cuenta con las habilitaciones que su voluntario tenía el día del llamado.",
  "text: Volunteers": "Voluntarios",
  "text: Can drive today": "Pueden conducir hoy",
  "text: Can lead today": "Pueden ir a cargo hoy",
  "text: The dashed line is when the crew was complete, and the strong bars are its four people.": "La línea punteada marca cuándo se completó la dotación, y las barras destacadas son sus cuatro integrantes.",
  "text: Firefighter": "Bombero",
  "text: Most had none": "La mayoría, nunca",
  "text: Half had a crew within": "La mitad tuvo dotación en",
  "text: Never had a full crew": "Nunca completaron dotación",
  "text: Most often waiting for": "Lo que más faltó",
  "text: Full Crew": "Dotación Completa",
  "text: Chart": "Gráfico",
  "text: Answers": "Respuestas",
  "text: Accounts": "Cuentas",
  "text: Sign in again": "Inicia sesión de nuevo",
  "text: A driver, a leader and two more. See when the truck could have left, and who it was waiting for.": "Un conductor, un jefe y dos más. Mira cuándo pudo salir el carro y a quién esperaba.",
  "text: When could the truck leave?": "¿Cuándo pudo salir el carro?",
  "text: Minutes to a full crew, by weekday and time of day": "Minutos hasta completar la dotación, por día y hora",
  "text: Each mark is a callout, and opens it. Those that would overlap are moved a little apart. The night is shaded.": "Cada marca es un llamado: tócala para abrirlo. Las que se taparían se separan un poco. La noche está sombreada.",
  "text: Solid: confirmed by the attendance list": "Liso: confirmado por la lista de asistencia",
  "text: Striped: provisional, with no list yet, someone awaited or an arrival out of date": "Rayado: provisorio, aún sin lista, con alguien pendiente o con una llegada desactualizada",
  "text: The strong and weak hours": "Las horas fuertes y las débiles",
  "text: The time within which half had a crew, and who was most often missing.": "El tiempo en que la mitad tuvo dotación, y quién faltó más seguido.",
  "text: Period": "Período",
  "text: 3 months": "3 meses",
  "text: 12 months": "12 meses",
  "text: All time": "Todo",
  "text: There were no callouts in this period.": "No hubo llamados en este período.",
  "text: Three steps to your first chart": "Tres pasos para tu primer gráfico",
  "text: Invite your volunteers.": "Invita a tus voluntarios.",
  "text: Say who can drive or lead, and since when.": "Indica quién puede conducir o ir a cargo, y desde cuándo.",
  "text: Record a past callout, and ask everyone how long they took.": "Registra un llamado pasado y pide a todos que informen cuánto tardaron.",
  "text: The chart will appear when your captain records a callout.": "El gráfico aparecerá cuando tu capitán registre un llamado.",
  "text: Make captain": "Dar rol de capitán",
  "text: Make volunteer": "Dar rol de voluntario",
  "text: Enable": "Activar",
  "text: Disable": "Desactivar",
  "text: Withdraw the invitation": "Retirar la invitación",
  "text: A captain can demote or disable any other captain, including you.": "Un capitán puede quitarle el rol o desactivar a cualquier otro, incluso a ti.",
  "text: Volunteers can join by themselves and wait for you to let them in, or you can invite them.": "Los voluntarios pueden inscribirse y esperar a que los aceptes, o puedes invitarlos.",
  "text: The invitation is on its way.": "La invitación va en camino.",
  "text: Invite a volunteer": "Invitar a un voluntario",
  "text: Their name": "Su nombre",
  "text: Their email": "Su correo",
  "text: Invite": "Invitar",
  "text: Disabled": "Cuenta desactivada",
  "text: Let in": "Aceptar",
  "text: Invited": "Invitación enviada",
  "text: Captain": "Capitán",
  "text: When a qualification ends, give it a last day and keep it here, since it still counts for earlier callouts. An arrival that's already reported changes only if its volunteer accepts the correction.": "Cuando una habilitación termine, ponle fecha de término y déjala aquí, porque sigue contando para llamados anteriores. Una llegada ya informada solo cambia si su voluntario acepta la corrección.",
  "text: Add as driver": "Habilitar para conducir",
  "text: Add as leader": "Habilitar para ir a cargo",
  "text: First day": "Desde",
  "text: Last day, if any": "Hasta (opcional)",
  "text: Remove": "Quitar",
  "text: Forgot your password?": "¿Olvidaste tu contraseña?",
  "text: Email": "Correo",
  "text: Send a link": "Enviar un enlace",
  "text: If that address has an account, a link is on its way. We send at most one every ten minutes. If your invitation has expired, ask to be invited again.": "Si ese correo tiene una cuenta, va un enlace en camino. Enviamos como máximo uno cada diez minutos. Si tu invitación venció, pide que te inviten de nuevo.",
  "text: Back": "Volver",
  "text: Choose a password": "Elige una contraseña",
  "text: Your password has been set.": "Tu contraseña quedó guardada.",
  "text: Sign in with it": "Iniciar sesión con ella",
  "text: Password": "Contraseña",
  "text: Set password": "Guardar la contraseña",
  "text: Get a new link": "Pedir otro enlace",
  "text: Roll call": "Pase de lista",
  "text: Only captains see this.": "Solo los capitanes ven esto.",
  "text: Everyone has answered.": "Todos respondieron.",
  "text: Awaited": "Pendientes",
  "text: Listed, but say they didn't go": "En la lista, pero dicen que no asistieron",
  "text: Arrived unlisted": "Llegaron sin estar en la lista",
  "text: Haven't answered": "No han respondido",
  "text: Didn't go": "No asistieron",
  "text: Out of date until they accept the record": "Desactualizados hasta que acepten el registro",
  "text: Attendance list": "Lista de asistencia",
  "text: Take attendance": "Anotar la asistencia",
  "text: Change the list": "Cambiar la lista",
  "text: Remove the list": "Quitar la lista",
  "text: There's no list yet.": "Aún no hay lista.",
  "text: The list says that nobody came.": "La lista dice que no llegó nadie.",
  "text: Who came?": "¿Quiénes llegaron?",
  "text: Tick those in the attendance book. A list with no ticks says that nobody came.": "Marca a quienes están en el libro de asistencia. Una lista sin marcas dice que no llegó nadie.",
  "text: Has left": "Dejó la compañía",
  "text: Whom to ask": "A quién preguntar",
  "text: These people are on an attendance list, and haven't reported their arrival.": "Estas personas están en una lista de asistencia y no han informado su llegada.",
  "text: Nobody is awaited.": "No hay nadie pendiente.",
  "text: Says they didn't go": "Dice que no asistió",
  "text: Confirmed": "Confirmado",
  "text: Provisional": "Provisorio",
  "text: Best case: no full crew.": "En el mejor caso: sin dotación.",
  "text: That's if everyone awaited was already at the station.": "Eso es si todos los pendientes ya estaban en el cuartel.",
  "text: An arrival is out of date while its qualifications differ from the captain's record. In the best case, it has all that either gives.": "Una llegada está desactualizada mientras sus habilitaciones difieran del registro del capitán. En el mejor caso, tiene las suyas y las del registro.",
  "text: It had no crew, for certain.": "No tuvo dotación, con certeza.",
  "text: There's no attendance list yet.": "Aún no hay lista de asistencia.",
  "text: Nobody on the attendance list is awaited.": "No queda nadie pendiente en la lista de asistencia.",
  "text: Welcome": "Te damos la bienvenida",
  "text: Sign in": "Iniciar sesión",
  "text: Create an account": "Crear una cuenta",
  "text: Your session has ended.": "Tu sesión terminó.",
  "text: Continue as a visitor": "Continuar como visita",
  "text: Your account may have been created. If you can't sign in, try again.": "Puede que tu cuenta se haya creado. Si no puedes iniciar sesión, inténtalo de nuevo.",
  "text: We've emailed you a code.": "Te enviamos un código por correo.",
  "text: Code": "Código",
  "text: Join": "Inscribirme",
  "text: Whom to train next": "A quién capacitar",
  "text: These callouts, played again as if one volunteer had been qualified. Only captains see this.": "Estos llamados, recalculados como si un voluntario hubiera estado habilitado. Solo los capitanes ven esto.",
  "text: No single qualification that a volunteer still lacks would have sped up these callouts.": "Ninguna habilitación que aún le falte a un voluntario habría acelerado por sí sola estos llamados.",
  "text: Building fire": "Incendio estructural",
  "text: Vehicle fire": "Incendio de vehículo",
  "text: Grass or forest fire": "Incendio forestal o de pastizales",
  "text: Rescue": "Rescate",
  "text: Road accident": "Accidente de tránsito",
  "text: Gas or chemicals": "Gas o materiales peligrosos",
  "text: Other emergency": "Otra emergencia",
  "text: OK": "Aceptar",
  "text: Notifications": "Avisos",
  "text: This browser is too old for this page, so parts of it may not work.": "Este navegador es muy antiguo para esta página, así que algunas partes pueden fallar.",
  "text: A password has to be 1 to 4,096 bytes.": "Una contraseña debe tener de 1 a 4096 bytes.",
  "text: A service that this site needs isn't available. Please try again.": "Un servicio que este sitio necesita no está disponible. Inténtalo de nuevo.",
  "text: It hasn't been that long since the alarm.": "No ha pasado tanto tiempo desde la alarma.",
  "text: Sign in again first.": "Primero inicia sesión de nuevo.",
  "text: Someone has answered this callout, so it stays. You can still correct it.": "Alguien ya respondió este llamado, así que se conserva. Aún puedes corregirlo.",
  "text: Someone in the company already has that name. Add a second surname or an initial.": "Alguien de la compañía ya tiene ese nombre. Agrega un segundo apellido o una inicial.",
  "text: Someone in the company already has the name “{name}”. One of the two must change it first.": "Alguien de la compañía ya tiene el nombre “{name}”. Una de las dos personas debe cambiarlo primero.",
  "text: Someone has reported arriving at this callout, so it can't be marked as a mistake.": "Alguien informó su llegada a este llamado, así que no se puede marcar como un error.",
  "text: That account has been disabled.": "Esa cuenta fue desactivada.",
  "text: That account needs a code to sign in, and this page can't take one.": "Esa cuenta necesita un código para entrar, y esta página no puede recibirlo.",
  "text: That account may be in use, so it can't be withdrawn.": "Puede que esa cuenta esté en uso, así que no se puede retirar.",
  "text: That code is wrong or has expired.": "Ese código es incorrecto o venció.",
  "text: That didn't go through, because this has changed since you saw it. Please check it and try again.": "No se hizo, porque esto cambió desde que lo viste. Revísalo e inténtalo de nuevo.",
  "text: That email address already has an account. If it's yours, sign in.": "Ese correo ya tiene una cuenta. Si es tuya, inicia sesión.",
  "text: That isn't a valid email address.": "Ese correo no es válido.",
  "text: That isn't a valid name or email address.": "Ese nombre o correo no es válido.",
  "text: That isn't your current password.": "Esa no es tu contraseña actual.",
  "text: That isn't your password.": "Esa no es tu contraseña.",
  "text: That name or email address already has an account.": "Ese nombre o correo ya tiene una cuenta.",
  "text: That name or email address already has an account. If it's yours, sign in.": "Ese nombre o correo ya tiene una cuenta. Si es tuya, inicia sesión.",
  "text: That password is too common.": "Esa contraseña es demasiado común.",
  "text: That person no longer has an account.": "Esa persona ya no tiene una cuenta.",
  "text: That time hasn't come yet. Record a callout after it has happened.": "Esa hora aún no llega. Registra el llamado después de que ocurra.",
  "text: The password can't be the name that you sign in with.": "La contraseña no puede ser el correo con que inicias sesión.",
  "text: The password is too long. It can be at most {count} bytes.": "La contraseña es muy larga. Puede tener hasta {count} bytes.",
  "text: The password is too long. It can have at most {count} characters.": "La contraseña es muy larga. Puede tener hasta {count} caracteres.",
  "text: The password is too short. It needs at least {count} characters.": "La contraseña es muy corta. Necesita al menos {count} caracteres.",
  "text: There have been too many attempts. Try again later.": "Hubo demasiados intentos. Inténtalo más tarde.",
  "text: There's already a callout at that date and time.": "Ya hay un llamado con esa fecha y hora.",
  "text: There's no such callout. It may have been deleted.": "Ese llamado no existe. Puede que lo hayan eliminado.",
  "text: Only people on the roster, or who were on it when their account was disabled, can be added to a list.": "Solo se puede agregar a la lista a quienes están en la compañía, o lo estaban cuando se desactivó su cuenta.",
  "text: The list or the callout has changed since you opened it. Close the list and open it again.": "La lista o el llamado cambió desde que la abriste. Cierra la lista y ábrela de nuevo.",
  "text: This callout was recorded by mistake, so its list can't be changed.": "Este llamado se registró por error, así que su lista no se puede cambiar.",
  "text: There's nothing here.": "Aquí no hay nada.",
  "text: This callout was recorded by mistake, so it takes no new answers.": "Este llamado se registró por error, así que no admite respuestas nuevas.",
  "text: This link has been used or has expired.": "Este enlace ya se usó o venció.",
  "text: This site can't send email yet.": "Este sitio aún no puede enviar correos.",
  "text: This site has no room to save that. Please try again later.": "Este sitio no tiene espacio para guardar eso. Inténtalo más tarde.",
  "text: Those details don't match an account.": "Esos datos no corresponden a ninguna cuenta.",
  "text: You don't have enough storage left for that.": "No te queda espacio suficiente para eso.",
  "text: You don't have permission to do that.": "No tienes permiso para hacer eso.",
  "text: You sign in with your organization's account, so you can't add another way to sign in.": "Entras con la cuenta de tu organización, así que no puedes agregar otra forma de iniciar sesión.",
  "text: You've already been invited. To choose a password, open the link in your invitation. If that's lost or has expired, ask to be invited again.": "Ya tienes una invitación. Para elegir una contraseña, abre su enlace. Si se perdió o venció, pide que te inviten de nuevo.",
  "text: You've joined. Now ask your captain to let you in.": "Ya te inscribiste. Ahora pide a tu capitán que te acepte.",
  "text: Your account has been created. Please sign in.": "Tu cuenta fue creada. Inicia sesión.",
  "text: The server refused that.": "El servidor lo rechazó.",
  "text: Something went wrong.": "Algo salió mal.",
  "text: The server can't be reached. Please try again.": "No hay conexión con el servidor. Inténtalo de nuevo.",
  "text: This may or may not have been saved. Please check.": "No se sabe si esto se guardó. Revísalo.",
  "text: This page did not load fully.": "Esta página no cargó por completo.",
  "text: Reload": "Volver a cargar",
  "text: (what you haven't saved will be lost)": "(se perderá lo que no hayas guardado)",
  "text: What you had typed here has been put back.": "Recuperamos lo que habías escrito aquí."
}
