# A full-size concert. A line that starts with # is a comment.
roster: Ana, Ben, Chloe, Dev, Esme, Farah, Gus, Hana, Ivo, Jun, Kai, Lena
roster: Mina, Noel, Opal, Pilar, Quinn, Rosa, Sami, Tess, Uma, Vik, Wren

piece Tidal: Ana, Ben, Chloe, Dev, Esme
piece Ember: Farah, Gus, Ana
piece Small Hours: Hana
piece Brass & Bone: Ivo, Jun, Kai, Ben, Lena
piece Paper Cities: Mina, Noel, Chloe, Farah
piece Undertow: Opal, Pilar, Dev
piece Study No. 3: Gus, Hana
piece Kindling: Quinn, Rosa, Ivo, Mina
piece What the Crows Know: Sami, Tess, Esme, Jun
piece Salt: Kai, Opal
piece Afterimage: Lena, Noel, Quinn, Uma
piece Two Left Feet: Pilar, Sami
piece Meridian: Rosa, Tess, Uma, Ana
piece Hush: Vik
piece Static: Vik, Ben, Farah, Wren
piece All Together Now: Ana, Ben, Chloe, Gus, Ivo, Kai, Mina, Rosa, Sami, Uma

intermission after 8

# Rules always hold.
rule: Small Hours is not next to Hush
rule: All Together Now closes the show

# Requests are granted from the top, as long as an order is left.
request Maya: Tidal opens the second half
request Jonah: Salt closes the first half
request Priya: Small Hours is in the first half
request Theo: Kindling is before Ember
request Lucia: Undertow opens the second half
request Sam: Static is right before All Together Now
