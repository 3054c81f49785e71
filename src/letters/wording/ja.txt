Your departure | ご出発のご案内
Villa VILLA | ヴィラ VILLA
This letter replaces the earlier letter. | 本状は、先にお渡ししたご案内に代わるものです。
Dear NAME, | NAME 様
Thank you for staying with us. Here are the arrangements for your departure. | ご滞在いただき、誠にありがとうございました。ご出発の予定をご案内いたします。
Please be ready to leave your villa on | 下記の時刻までに、ヴィラでご出発の準備をお願いいたします。
island time | リゾート時間
airport time | 空港時間
Breakfast at VENUE | VENUE にてご朝食
Lunch at VENUE | VENUE にてご昼食
Dinner at VENUE | VENUE にてご夕食
Please settle your bill at VENUE | VENUE にてご精算
Please settle your bill at your villa | ヴィラにてご精算
We collect your luggage from your villa | ヴィラへお荷物をお預かりに伺います
Your host meets you at your villa | ホストがヴィラへお迎えに伺います
You arrive at the jetty | 桟橋に到着
A packed meal is waiting for you | お弁当をお渡しいたします
Boat B0900 departs | ボート B0900 出発
Seaplane S0900 departs | 水上飛行機 S0900 出発
You change at Platform | Platform にてお乗り継ぎ
You arrive at the airport | 空港に到着
You reach the check-in desks | チェックインカウンターに到着
Latest check-in for your flight | チェックイン締切
Flight EK 653 departs | EK 653 便 出発
Please change your watch on the way: ISLAND is AIRPORT. | 移動中に時計をお合わせください。ISLANDは AIRPORTです。
The airport keeps the same time as the island. | 空港とリゾートの間に時差はございません。
We wish you a safe journey, and hope to welcome you back. | どうぞお気をつけてお帰りください。またのお越しをお待ちしております。
HOST, your villa host | ヴィラホスト HOST
Friday 1 January 2027 | 2027年1月1日（金）
Saturday 6 February 2027 | 2027年2月6日（土）
Sunday 7 March 2027 | 2027年3月7日（日）
Monday 12 April 2027 | 2027年4月12日（月）
Tuesday 11 May 2027 | 2027年5月11日（火）
Wednesday 16 June 2027 | 2027年6月16日（水）
Thursday 15 July 2027 | 2027年7月15日（木）
Friday 20 August 2027 | 2027年8月20日（金）
Saturday 25 September 2027 | 2027年9月25日（土）
Sunday 24 October 2027 | 2027年10月24日（日）
Monday 29 November 2027 | 2027年11月29日（月）
Tuesday 28 December 2027 | 2027年12月28日（火）
