#!/bin/sh
# Empty columns out to Excel's last, 16,384, change no answer and take well under a second.
set -eu
cp -R "$(dirname "$0")/../example" d

{ echo account,amount; yes Offertory,1500 | head -n 200; } > narrow.csv
cp narrow.csv d/returns/2025/st-anne.csv
"$PROGRAM" council d > expected

sed "s/\$/$(printf '%16382s' '' | tr ' ' ,)/" narrow.csv > d/returns/2025/st-anne.csv
timeout 10 "$PROGRAM" council d > found
diff expected found
