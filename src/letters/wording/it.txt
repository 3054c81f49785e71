Your departure | La vostra partenza
Villa VILLA | Villa VILLA
This letter replaces the earlier letter. | Questa lettera sostituisce la precedente.
Dear NAME, | Buongiorno NAME,
Thank you for staying with us. Here are the arrangements for your departure. | grazie per aver soggiornato da noi. Ecco il programma della vostra partenza.
Please be ready to leave your villa on | Vi preghiamo di essere pronti a lasciare la villa
island time | ora dell’isola
airport time | ora dell’aeroporto
Breakfast at VENUE | Colazione presso VENUE
Lunch at VENUE | Pranzo presso VENUE
Dinner at VENUE | Cena presso VENUE
Please settle your bill at VENUE | Vi preghiamo di saldare il conto presso VENUE
Please settle your bill at your villa | Vi preghiamo di saldare il conto nella vostra villa
We collect your luggage from your villa | Ritiriamo i bagagli dalla vostra villa
Your host meets you at your villa | Veniamo a prendervi alla villa
You arrive at the jetty | Arrivo al pontile
A packed meal is waiting for you | Vi attende un pasto al sacco
Boat B0900 departs | Partenza della barca B0900
Seaplane S0900 departs | Partenza dell’idrovolante S0900
You change at Platform | Cambio presso Platform
You arrive at the airport | Arrivo in aeroporto
You reach the check-in desks | Arrivo ai banchi del check-in
Latest check-in for your flight | Orario limite per il check-in
Flight EK 653 departs | Partenza del volo EK 653
Please change your watch on the way: ISLAND is AIRPORT. | Ricordate di regolare l’orologio durante il tragitto: ISLAND corrisponde a AIRPORT.
The airport keeps the same time as the island. | L’aeroporto ha la stessa ora dell’isola.
We wish you a safe journey, and hope to welcome you back. | Vi auguriamo buon viaggio e speriamo di rivedervi presto.
HOST, your villa host | HOST, host della vostra villa
Friday 1 January 2027 | venerdì 1 gennaio 2027
Saturday 6 February 2027 | sabato 6 febbraio 2027
Sunday 7 March 2027 | domenica 7 marzo 2027
Monday 12 April 2027 | lunedì 12 aprile 2027
Tuesday 11 May 2027 | martedì 11 maggio 2027
Wednesday 16 June 2027 | mercoledì 16 giugno 2027
Thursday 15 July 2027 | giovedì 15 luglio 2027
Friday 20 August 2027 | venerdì 20 agosto 2027
Saturday 25 September 2027 | sabato 25 settembre 2027
Sunday 24 October 2027 | domenica 24 ottobre 2027
Monday 29 November 2027 | lunedì 29 novembre 2027
Tuesday 28 December 2027 | martedì 28 dicembre 2027
