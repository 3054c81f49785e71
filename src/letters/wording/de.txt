Your departure | Ihre Abreise
Villa VILLA | Villa VILLA
This letter replaces the earlier letter. | Dieses Schreiben ersetzt unser früheres Schreiben.
Dear NAME, | Guten Tag, NAME,
Thank you for staying with us. Here are the arrangements for your departure. | vielen Dank für Ihren Aufenthalt bei uns. Hier finden Sie alles zu Ihrer Abreise.
Please be ready to leave your villa on | Bitte seien Sie in Ihrer Villa abreisebereit am
island time | Inselzeit
airport time | Flughafenzeit
Breakfast at VENUE | Frühstück: VENUE
Lunch at VENUE | Mittagessen: VENUE
Dinner at VENUE | Abendessen: VENUE
Please settle your bill at VENUE | Bitte begleichen Sie Ihre Rechnung: VENUE
Please settle your bill at your villa | Bitte begleichen Sie Ihre Rechnung in Ihrer Villa
We collect your luggage from your villa | Wir holen Ihr Gepäck an Ihrer Villa ab
Your host meets you at your villa | Wir holen Sie an Ihrer Villa ab
You arrive at the jetty | Ankunft am Steg
A packed meal is waiting for you | Ein Proviantpaket steht für Sie bereit
Boat B0900 departs | Abfahrt des Bootes B0900
Seaplane S0900 departs | Abflug des Wasserflugzeugs S0900
You change at Platform | Umstieg: Platform
You arrive at the airport | Ankunft am Flughafen
You reach the check-in desks | Ankunft am Check-in-Schalter
Latest check-in for your flight | Spätester Check-in für Ihren Flug
Flight EK 653 departs | Abflug des Fluges EK 653
Please change your watch on the way: ISLAND is AIRPORT. | Bitte stellen Sie unterwegs Ihre Uhr um: ISLAND entspricht AIRPORT.
The airport keeps the same time as the island. | Am Flughafen gilt dieselbe Uhrzeit wie auf der Insel.
We wish you a safe journey, and hope to welcome you back. | Wir wünschen Ihnen eine gute Reise und freuen uns auf ein Wiedersehen.
HOST, your villa host | HOST, Ihre Villenbetreuung
Friday 1 January 2027 | Freitag, 1. Januar 2027
Saturday 6 February 2027 | Samstag, 6. Februar 2027
Sunday 7 March 2027 | Sonntag, 7. März 2027
Monday 12 April 2027 | Montag, 12. April 2027
Tuesday 11 May 2027 | Dienstag, 11. Mai 2027
Wednesday 16 June 2027 | Mittwoch, 16. Juni 2027
Thursday 15 July 2027 | Donnerstag, 15. Juli 2027
Friday 20 August 2027 | Freitag, 20. August 2027
Saturday 25 September 2027 | Samstag, 25. September 2027
Sunday 24 October 2027 | Sonntag, 24. Oktober 2027
Monday 29 November 2027 | Montag, 29. November 2027
Tuesday 28 December 2027 | Dienstag, 28. Dezember 2027
