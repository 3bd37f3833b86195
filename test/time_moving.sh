#!/bin/sh
exec stet run large/main.stet -- moving
