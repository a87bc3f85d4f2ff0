# Darkroom timer server
A UDP controller that runs f-stop test strips on a darkroom's enlarger timers.

    stet build
    tmp/main --listen 127.0.0.1:7300 --data data
