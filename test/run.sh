#!/bin/sh
# Tests the output and exit codes of the built program, $PROGRAM. It runs in an empty folder.
set -eu

# Runs a command, saves what it prints in the files out and err, and checks its exit code.
expect_exit() {
  expected_code=$1
  shift
  code=0
  "$@" > out 2> err || code=$?
  if [ "$code" != "$expected_code" ]; then
    echo "$*: expected exit code $expected_code, but got $code: $(cat err)"
    exit 1
  fi
}

expect_text() {
  grep -qF -- "$2" "$1" || { echo "expected '$2' in $1, but got: $(cat "$1")"; exit 1; }
}

printf '33\n22\n11\n' > countdown
expect_exit 0 "$PROGRAM" plan countdown --drum 123
expect_text out 'chosen    0.15 s      6  321'

# Each of the three messages has a tick of clatter, and a pause of 24.
expect_exit 0 "$PROGRAM" sound countdown --drum 123 --slip-rate 0
expect_text out WAVEfmt
[ "$(wc -c < out)" -eq $((44 + 3 * 25 * 2400)) ]

# One drum steps through 180 cards, so the file's own order is the best.
printf '%s\n' \
  争 上 三 乤 乩 亙 与 亱 丫 产 乃 乯 丨 丏 事 严 丩 乒 义 亖 丹 亞 东 丒 丑 乓 乚 亓 么 丱 \
  专 乇 乌 乐 乢 九 乧 乶 亝 井 丌 丰 京 丗 亂 乨 丛 乛 交 両 丈 亠 丠 乗 临 丶 亜 乺 亢 乫 \
  乹 丣 个 亳 亟 中 丬 乜 乽 乏 乥 久 亅 丁 丝 亭 乍 丕 二 予 乱 乎 丧 互 丼 七 举 习 亡 乂 \
  且 不 亰 乔 亘 下 亄 乞 乖 亥 乙 乆 丮 世 乻 亩 丳 书 也 丟 丽 丄 乭 乷 串 亏 乿 丿 亐 亃 \
  两 並 亨 亁 乴 了 乀 五 亀 乕 亯 之 丯 丙 乪 亚 乊 乵 亲 于 乘 主 亍 亮 买 丸 亇 亣 乬 丷 \
  亪 丂 亊 丆 丅 享 乑 业 亗 为 乄 乲 一 些 乮 乣 万 乼 丘 丵 乡 亦 乸 乳 乾 丞 乁 丐 云 丢 > cards
expect_exit 0 "$PROGRAM" plan cards --layout=a
expect_text out 'original  861.50 s  17,230'
expect_text out 'chosen      9.00 s     180'
expect_text out "  chosen    '$(tr -d '\n' < cards)'"

expect_exit 2 "$PROGRAM" plan missing
expect_text err 'no such file or folder'

expect_exit 0 "$PROGRAM" --help
expect_text out usage
