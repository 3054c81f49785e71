Your departure | 离岛安排
Villa VILLA | VILLA 号别墅
This letter replaces the earlier letter. | 本函取代此前的信函，请以本函为准。
Dear NAME, | NAME，您好：
Thank you for staying with us. Here are the arrangements for your departure. | 感谢您的入住。以下是您的离岛安排。
Please be ready to leave your villa on | 请于以下时间在别墅做好出发准备：
island time | 岛上时间
airport time | 机场时间
Breakfast at VENUE | 在 VENUE 享用早餐
Lunch at VENUE | 在 VENUE 享用午餐
Dinner at VENUE | 在 VENUE 享用晚餐
Please settle your bill at VENUE | 请前往 VENUE 结账
Please settle your bill at your villa | 请在您的别墅内结账
We collect your luggage from your villa | 我们到别墅收取您的行李
Your host meets you at your villa | 管家到别墅接您
You arrive at the jetty | 抵达码头
A packed meal is waiting for you | 已为您备好打包餐盒
Boat B0900 departs | B0900 号船出发
Seaplane S0900 departs | 水上飞机 S0900 起飞
You change at Platform | 在 Platform 换乘
You arrive at the airport | 抵达机场
You reach the check-in desks | 抵达值机柜台
Latest check-in for your flight | 最晚值机时间
Flight EK 653 departs | EK 653 航班起飞
Please change your watch on the way: ISLAND is AIRPORT. | 请在途中调整手表：ISLAND即 AIRPORT。
The airport keeps the same time as the island. | 机场时间与岛上时间相同。
We wish you a safe journey, and hope to welcome you back. | 祝您旅途平安，期待您再次光临。
HOST, your villa host | 您的别墅管家 HOST
Friday 1 January 2027 | 2027年1月1日 星期五
Saturday 6 February 2027 | 2027年2月6日 星期六
Sunday 7 March 2027 | 2027年3月7日 星期日
Monday 12 April 2027 | 2027年4月12日 星期一
Tuesday 11 May 2027 | 2027年5月11日 星期二
Wednesday 16 June 2027 | 2027年6月16日 星期三
Thursday 15 July 2027 | 2027年7月15日 星期四
Friday 20 August 2027 | 2027年8月20日 星期五
Saturday 25 September 2027 | 2027年9月25日 星期六
Sunday 24 October 2027 | 2027年10月24日 星期日
Monday 29 November 2027 | 2027年11月29日 星期一
Tuesday 28 December 2027 | 2027年12月28日 星期二
