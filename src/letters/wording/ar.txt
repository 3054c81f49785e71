Your departure | مغادرتكم
Villa VILLA | فيلا [VILLA]
This letter replaces the earlier letter. | تحل هذه الرسالة محل رسالتنا السابقة.
Dear NAME, | مرحبًا [NAME]،
Thank you for staying with us. Here are the arrangements for your departure. | شكرًا لإقامتكم معنا. إليكم ترتيبات مغادرتكم.
Please be ready to leave your villa on | يُرجى الاستعداد لمغادرة الفيلا يوم
island time | بتوقيت الجزيرة
airport time | بتوقيت المطار
Breakfast at VENUE | الإفطار في [VENUE]
Lunch at VENUE | الغداء في [VENUE]
Dinner at VENUE | العشاء في [VENUE]
Please settle your bill at VENUE | يُرجى تسديد الفاتورة في [VENUE]
Please settle your bill at your villa | يُرجى تسديد الفاتورة في الفيلا
We collect your luggage from your villa | نستلم أمتعتكم من الفيلا
Your host meets you at your villa | نصطحبكم من الفيلا
You arrive at the jetty | الوصول إلى المرسى
A packed meal is waiting for you | وجبة للطريق بانتظاركم
Boat B0900 departs | مغادرة القارب [B0900]
Seaplane S0900 departs | إقلاع الطائرة المائية [S0900]
You change at Platform | تبديل وسيلة النقل في [Platform]
You arrive at the airport | الوصول إلى المطار
You reach the check-in desks | الوصول إلى مكاتب تسجيل السفر
Latest check-in for your flight | آخر موعد لتسجيل السفر
Flight EK 653 departs | إقلاع الرحلة [EK 653]
Please change your watch on the way: ISLAND is AIRPORT. | يُرجى ضبط ساعاتكم في الطريق: ISLAND توافق AIRPORT.
The airport keeps the same time as the island. | توقيت المطار هو توقيت الجزيرة نفسه.
We wish you a safe journey, and hope to welcome you back. | نتمنى لكم رحلة آمنة، ونتطلع إلى استقبالكم من جديد.
HOST, your villa host | [HOST]، ضيافة الفيلا
Friday 1 January 2027 | الجمعة 1 يناير 2027
Saturday 6 February 2027 | السبت 6 فبراير 2027
Sunday 7 March 2027 | الأحد 7 مارس 2027
Monday 12 April 2027 | الاثنين 12 أبريل 2027
Tuesday 11 May 2027 | الثلاثاء 11 مايو 2027
Wednesday 16 June 2027 | الأربعاء 16 يونيو 2027
Thursday 15 July 2027 | الخميس 15 يوليو 2027
Friday 20 August 2027 | الجمعة 20 أغسطس 2027
Saturday 25 September 2027 | السبت 25 سبتمبر 2027
Sunday 24 October 2027 | الأحد 24 أكتوبر 2027
Monday 29 November 2027 | الاثنين 29 نوفمبر 2027
Tuesday 28 December 2027 | الثلاثاء 28 ديسمبر 2027
