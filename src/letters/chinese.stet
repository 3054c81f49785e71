import ../timeline { Action }
import ./phrases { Phrase }

const weekdays = ["一", "二", "三", "四", "五", "六", "日"]

pub fn say(phrase: Phrase) -> Text {
  match phrase {
    :title => "离岛安排"
    :villa(villa) => "{villa} 号别墅"
    :replaces_earlier => "本函取代此前的信函，请以本函为准。"
    :greeting(name) => "{name}，您好："
    :introduction => "感谢您的入住。以下是您的离岛安排。"
    :be_ready => "请于以下时间在别墅做好出发准备："
    :date(date) => {
      weekday = weekdays[date.weekday() - 1]
      "{date.year}年{date.month}月{date.day}日 星期{weekday}"
    }
    :island_time => "岛上时间"
    :airport_time => "机场时间"
    :step(action) => describe(action)
    :clocks_differ(on_island, at_airport) => "请在途中调整手表：{on_island}即 {at_airport}。"
    :clocks_agree => "机场时间与岛上时间相同。"
    :closing => "祝您旅途平安，期待您再次光临。"
    :signature(host) => "您的别墅管家 {host}"
  }
}

fn describe(action: Action) -> Text {
  match action {
    :meal(:breakfast, venue) => "在 {venue} 享用早餐"
    :meal(:lunch, venue) => "在 {venue} 享用午餐"
    :meal(:dinner, venue) => "在 {venue} 享用晚餐"
    :bill(venue) => "请前往 {venue} 结账"
    :bill_at_villa => "请在您的别墅内结账"
    :luggage => "我们到别墅收取您的行李"
    :leave_villa => "管家到别墅接您"
    :at_jetty => "抵达码头"
    :packed_meal => "已为您备好打包餐盒"
    :run_leaves(run) if run.mode == :boat => "{run.name} 号船出发"
    :run_leaves(run) => "水上飞机 {run.name} 起飞"
    :run_arrives(run) if run.to is :stop(stop) => "在 {stop} 换乘"
    :run_arrives(_) => "抵达机场"
    :at_check_in => "抵达值机柜台"
    :check_in_by => "最晚值机时间"
    :flight_departs(flight) => "{flight.name} 航班起飞"
  }
}
