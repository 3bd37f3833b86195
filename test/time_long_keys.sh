#!/bin/sh
exec stet run large/main.stet -- long_keys
