import ../timeline { Action }
import ./phrases { Phrase }

const weekdays = ["月", "火", "水", "木", "金", "土", "日"]

pub fn say(phrase: Phrase) -> Text {
  match phrase {
    :title => "ご出発のご案内"
    :villa(villa) => "ヴィラ {villa}"
    :replaces_earlier => "本状は、先にお渡ししたご案内に代わるものです。"
    :greeting(name) => "{name} 様"
    :introduction => "ご滞在いただき、誠にありがとうございました。ご出発の予定をご案内いたします。"
    :be_ready => "下記の時刻までに、ヴィラでご出発の準備をお願いいたします。"
    :date(date) => {
      weekday = weekdays[date.weekday() - 1]
      "{date.year}年{date.month}月{date.day}日（{weekday}）"
    }
    :island_time => "リゾート時間"
    :airport_time => "空港時間"
    :step(action) => describe(action)
    :clocks_differ(on_island, at_airport) =>
      "移動中に時計をお合わせください。{on_island}は {at_airport}です。"
    :clocks_agree => "空港とリゾートの間に時差はございません。"
    :closing => "どうぞお気をつけてお帰りください。またのお越しをお待ちしております。"
    :signature(host) => "ヴィラホスト {host}"
  }
}

fn describe(action: Action) -> Text {
  match action {
    :meal(:breakfast, venue) => "{venue} にてご朝食"
    :meal(:lunch, venue) => "{venue} にてご昼食"
    :meal(:dinner, venue) => "{venue} にてご夕食"
    :bill(venue) => "{venue} にてご精算"
    :bill_at_villa => "ヴィラにてご精算"
    :luggage => "ヴィラへお荷物をお預かりに伺います"
    :leave_villa => "ホストがヴィラへお迎えに伺います"
    :at_jetty => "桟橋に到着"
    :packed_meal => "お弁当をお渡しいたします"
    :run_leaves(run) if run.mode == :boat => "ボート {run.name} 出発"
    :run_leaves(run) => "水上飛行機 {run.name} 出発"
    :run_arrives(run) if run.to is :stop(stop) => "{stop} にてお乗り継ぎ"
    :run_arrives(_) => "空港に到着"
    :at_check_in => "チェックインカウンターに到着"
    :check_in_by => "チェックイン締切"
    :flight_departs(flight) => "{flight.name} 便 出発"
  }
}
