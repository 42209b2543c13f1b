// The repayment screens of an online lender. Two pieces of text fail, to show what is reported.

// The contrast ratio of WCAG 2.
formula linear(v) = if v <= 0.04045 then v / 12.92 else ((v + 0.055) / 1.055) ^ 2.4
formula luminance(c: color) =
  0.2126 * linear(c.red / 255) + 0.7152 * linear(c.green / 255) + 0.0722 * linear(c.blue / 255)
formula ratio(a, b) = (max(a, b) + 0.05) / (min(a, b) + 0.05)
formula contrast(text: color, background: color) = ratio(luminance(text), luminance(background))

threshold body = 4.5
threshold large = 3

color white = #FFFFFF
color gray-900 = #101828
color green-700 = #006B3F
color green-300 = #6CE9A6
color red-800 = #7A271A
color red-600 = #D92D20
color red-300 = #FDA29B

color paper = white
color ink = gray-900
color brand = green-700
color danger = red-600
color text.muted = ink at 70%
color tint.card = ink at 4%
color tint.overdue = danger at 10%

theme light

theme dark {
  color paper = gray-900
  color ink = white
  color brand = green-300
  color danger = red-300
}

// For a phone in direct sunlight.
theme outdoor extends light {
  threshold body = 7
  threshold large = 4.5
  color danger = red-800
}

component screen {
  root
  background = paper
  text balance = ink needs large
}

component loan-card {
  inside screen
  background = tint.card
  state overdue { background = tint.overdue }
}

component terms {
  inside screen, loan-card
  text interest-rate = text.muted needs body
}

component late-notice {
  inside loan-card:overdue
  text late-fee = danger needs body
}

component pay-button {
  inside loan-card
  background = brand
  text label = paper needs large
  state pressed { background = brand at 85% }
}
