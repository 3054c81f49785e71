Your departure | Su salida
Villa VILLA | Villa VILLA
This letter replaces the earlier letter. | Esta carta sustituye a la anterior.
Dear NAME, | Hola, NAME:
Thank you for staying with us. Here are the arrangements for your departure. | Gracias por alojarse con nosotros. Este es el programa de su salida.
Please be ready to leave your villa on | Le rogamos que tenga todo listo para dejar su villa el
island time | hora de la isla
airport time | hora del aeropuerto
Breakfast at VENUE | Desayuno en VENUE
Lunch at VENUE | Almuerzo en VENUE
Dinner at VENUE | Cena en VENUE
Please settle your bill at VENUE | Le rogamos que abone su cuenta en VENUE
Please settle your bill at your villa | Le rogamos que abone su cuenta en su villa
We collect your luggage from your villa | Recogemos el equipaje en su villa
Your host meets you at your villa | Pasamos a buscarle a su villa
You arrive at the jetty | Llegada al embarcadero
A packed meal is waiting for you | Le espera una comida para llevar
Boat B0900 departs | Salida del barco B0900
Seaplane S0900 departs | Salida del hidroavión S0900
You change at Platform | Transbordo en Platform
You arrive at the airport | Llegada al aeropuerto
You reach the check-in desks | Llegada a los mostradores de facturación
Latest check-in for your flight | Hora límite de facturación
Flight EK 653 departs | Salida del vuelo EK 653
Please change your watch on the way: ISLAND is AIRPORT. | Recuerde ajustar su reloj durante el trayecto: ISLAND equivale a AIRPORT.
The airport keeps the same time as the island. | El aeropuerto tiene la misma hora que la isla.
We wish you a safe journey, and hope to welcome you back. | Le deseamos un buen viaje y esperamos recibirle de nuevo.
HOST, your villa host | HOST, a su servicio en la villa
Friday 1 January 2027 | viernes, 1 de enero de 2027
Saturday 6 February 2027 | sábado, 6 de febrero de 2027
Sunday 7 March 2027 | domingo, 7 de marzo de 2027
Monday 12 April 2027 | lunes, 12 de abril de 2027
Tuesday 11 May 2027 | martes, 11 de mayo de 2027
Wednesday 16 June 2027 | miércoles, 16 de junio de 2027
Thursday 15 July 2027 | jueves, 15 de julio de 2027
Friday 20 August 2027 | viernes, 20 de agosto de 2027
Saturday 25 September 2027 | sábado, 25 de septiembre de 2027
Sunday 24 October 2027 | domingo, 24 de octubre de 2027
Monday 29 November 2027 | lunes, 29 de noviembre de 2027
Tuesday 28 December 2027 | martes, 28 de diciembre de 2027
