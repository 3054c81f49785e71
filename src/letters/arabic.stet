import ../timeline { Action }
import ./phrases { Phrase }

const weekdays = ["الاثنين", "الثلاثاء", "الأربعاء", "الخميس", "الجمعة", "السبت", "الأحد"]

const months = [
  "يناير", "فبراير", "مارس", "أبريل", "مايو", "يونيو", "يوليو", "أغسطس", "سبتمبر", "أكتوبر",
  "نوفمبر", "ديسمبر",
]

pub fn say(phrase: Phrase) -> Text {
  match phrase {
    :title => "مغادرتكم"
    :villa(villa) => "فيلا {apart(villa)}"
    :replaces_earlier => "تحل هذه الرسالة محل رسالتنا السابقة."
    :greeting(name) => "مرحبًا {apart(name)}،"
    :introduction => "شكرًا لإقامتكم معنا. إليكم ترتيبات مغادرتكم."
    :be_ready => "يُرجى الاستعداد لمغادرة الفيلا يوم"
    :date(date) => {
      weekday = weekdays[date.weekday() - 1]
      "{weekday} {date.day} {months[date.month - 1]} {date.year}"
    }
    :island_time => "بتوقيت الجزيرة"
    :airport_time => "بتوقيت المطار"
    :step(action) => describe(action)
    :clocks_differ(on_island, at_airport) =>
      "يُرجى ضبط ساعاتكم في الطريق: {on_island} توافق {at_airport}."
    :clocks_agree => "توقيت المطار هو توقيت الجزيرة نفسه."
    :closing => "نتمنى لكم رحلة آمنة، ونتطلع إلى استقبالكم من جديد."
    :signature(host) => "{apart(host)}، ضيافة الفيلا"
  }
}

fn describe(action: Action) -> Text {
  match action {
    :meal(:breakfast, venue) => "الإفطار في {apart(venue)}"
    :meal(:lunch, venue) => "الغداء في {apart(venue)}"
    :meal(:dinner, venue) => "العشاء في {apart(venue)}"
    :bill(venue) => "يُرجى تسديد الفاتورة في {apart(venue)}"
    :bill_at_villa => "يُرجى تسديد الفاتورة في الفيلا"
    :luggage => "نستلم أمتعتكم من الفيلا"
    :leave_villa => "نصطحبكم من الفيلا"
    :at_jetty => "الوصول إلى المرسى"
    :packed_meal => "وجبة للطريق بانتظاركم"
    :run_leaves(run) if run.mode == :boat => "مغادرة القارب {apart(run.name)}"
    :run_leaves(run) => "إقلاع الطائرة المائية {apart(run.name)}"
    :run_arrives(run) if run.to is :stop(stop) => "تبديل وسيلة النقل في {apart(stop)}"
    :run_arrives(_) => "الوصول إلى المطار"
    :at_check_in => "الوصول إلى مكاتب تسجيل السفر"
    :check_in_by => "آخر موعد لتسجيل السفر"
    :flight_departs(flight) => "إقلاع الرحلة {apart(flight.name)}"
  }
}

// Keeps a name such as 12-A in its own order, inside text that runs from right to left.
fn apart(name: Str) -> Text { "\u{2068}{name}\u{2069}" }
