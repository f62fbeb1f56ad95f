#!/bin/sh
# Bans one word of a draft whose theme is too tight for improve to place by itself.
set -euf
. "$(dirname "$0")/helpers.sh"

printf '%s\n' ant ants are art arts ate ear earn earns ears east eat eats era nest net nets near neat \
  not note notes oar oat oats one ore rain ran rat rate rates rest rose sat sea seat set snore son \
  star stare stone store tar tea tear ten toe ton tone > words

# It spells 38 words. Trading squares 3 and 11 loses both SUMP and REST, and leaves 37.
draft=bzgrdj/zlaesu/wintpm/cotsoh/hielir/gmcylf
themes=$(theme_options winter snow frost sleigh blizzard icicle mitten holly jumper)

for word in sump rest; do
  echo $word | tee banned
  "$PROGRAM" improve words "$(echo $draft | tr a-z .)" $themes --from $draft --ban banned > out 2> err
  grep -q "the draft $draft lacks a theme word or spells a banned word" err
  test "$(first_score out)" -ge 37
  "$PROGRAM" show words "$(first_grid out)" $themes --ban banned > shown
done
