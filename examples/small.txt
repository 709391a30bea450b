piece Tidal: Ana, Ben
piece Ember: Ana, Chloe
piece Salt: Ben, Dev
piece Hush: Chloe, Dev
piece Static: Esme
intermission after 3
rule: Hush is not next to Static
request Maya: Tidal opens the second half
request Jonah: Ember closes the show
