Your departure | Votre départ
Villa VILLA | Villa VILLA
This letter replaces the earlier letter. | Cette lettre remplace notre lettre précédente.
Dear NAME, | Bonjour NAME,
Thank you for staying with us. Here are the arrangements for your departure. | Merci d’avoir séjourné parmi nous. Voici le programme de votre départ.
Please be ready to leave your villa on | Merci de vous préparer à quitter votre villa le
island time | heure de l’île
airport time | heure de l’aéroport
Breakfast at VENUE | Petit-déjeuner : VENUE
Lunch at VENUE | Déjeuner : VENUE
Dinner at VENUE | Dîner : VENUE
Please settle your bill at VENUE | Merci de régler votre note : VENUE
Please settle your bill at your villa | Merci de régler votre note à votre villa
We collect your luggage from your villa | Nous prenons vos bagages à votre villa
Your host meets you at your villa | Votre hôte vous retrouve à votre villa
You arrive at the jetty | Arrivée au ponton
A packed meal is waiting for you | Un panier-repas vous attend
Boat B0900 departs | Départ du bateau B0900
Seaplane S0900 departs | Départ de l’hydravion S0900
You change at Platform | Correspondance : Platform
You arrive at the airport | Arrivée à l’aéroport
You reach the check-in desks | Arrivée aux comptoirs d’enregistrement
Latest check-in for your flight | Heure limite d’enregistrement
Flight EK 653 departs | Départ du vol EK 653
Please change your watch on the way: ISLAND is AIRPORT. | Pensez à régler votre montre en route : ISLAND correspond à AIRPORT.
The airport keeps the same time as the island. | L’aéroport est à la même heure que l’île.
We wish you a safe journey, and hope to welcome you back. | Nous vous souhaitons un bon voyage et espérons vous revoir bientôt.
HOST, your villa host | HOST, votre hôte de villa
Friday 1 January 2027 | vendredi 1er janvier 2027
Saturday 6 February 2027 | samedi 6 février 2027
Sunday 7 March 2027 | dimanche 7 mars 2027
Monday 12 April 2027 | lundi 12 avril 2027
Tuesday 11 May 2027 | mardi 11 mai 2027
Wednesday 16 June 2027 | mercredi 16 juin 2027
Thursday 15 July 2027 | jeudi 15 juillet 2027
Friday 20 August 2027 | vendredi 20 août 2027
Saturday 25 September 2027 | samedi 25 septembre 2027
Sunday 24 October 2027 | dimanche 24 octobre 2027
Monday 29 November 2027 | lundi 29 novembre 2027
Tuesday 28 December 2027 | mardi 28 décembre 2027
