# Project Slack Tracker

An HTTP service on Postgres that follows chains of tasks across working calendars, to find each project's finish date, each task's slack and the chain behind a delay.
