# A ? line is a sentence to translate. Each = line below it is a pattern of right answers.
#
#   (coche|carro)               one of these
#   [yo]                        this, or nothing
#   {g: el|la} {g: gato|gata}   linked: choices with the same name take the same position
#
# A * line begins a lesson.

* At home

? I'm hungry.
= [Yo] tengo hambre.
= [Yo] estoy hambrient(o|a).

? The house is small.
= La casa es (pequeña|chica).

? The cat is black.
= {g: El|La} gat{g: o|a} es negr{g: o|a}.

? I bought a new computer.
= [Yo] [me] compré {g: un|una} {g: (ordenador|computador)|computadora} nuev{g: o|a}.
= [Yo] [me] compré {g: un|una} nuev{g: o|a} {g: (ordenador|computador)|computadora}.

* Going out

? Where do you live?
= ¿Dónde {p: vives|vive|vivís|viven} [{p: tú|usted|(vos|vosotros|vosotras)|ustedes}]?

? We're going to the cinema tomorrow.
= {t: Mañana|} [nosotros|nosotras] vamos [a ir] al cine {t: |mañana}.

? The swimming pool is closed today.
= {t: Hoy|} la (piscina|alberca|pileta) está cerrada {t: |hoy}.

* At the café

? My friends are very tired.
= Mis amig{g: os|as} están muy cansad{g: os|as}.

? Could I have a coffee, please?
= ¿Me {p: das|da|pones|pone|traes|trae} [{p: tú|usted|tú|usted|tú|usted}] un café, por favor?
= ¿(Podría|Puedo) tomar un café, por favor?

? She doesn't know what time it is.
= [Ella] no sabe qué hora es.
