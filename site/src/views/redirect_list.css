.panel { --code-max-height: 34rem }
